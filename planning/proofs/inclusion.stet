// Why the search through the groups finds just what they show, and why that's true of the data.

part of members

// The recursion of `is_within`, with the depth out of sight.
spec fn Members.unfolds(self, outer: Filter, member: Member) -> Bool {
  @is_within(outer, member)
    == if @owner(member, outer.level) is some(name) {
      outer.members.has(name)
    } else {
      any division in @divisions_of(member) { @is_known_to_include(outer, division) }
    }
}

proof fn within_unfolds(members: Members, outer: Filter, member: Member) {
  claim members.unfolds(outer, member)

  if members.owner(member, outer.level) is some(name) {
    prove members.is_within_by(outer, member, Depth { levels: 0 }.levels) == outer.members.has(name)
  } else {
    prove every division in members.divisions_of(member) {
      if members.is_known_to_include(outer, division) { members.is_within(outer, member) }
    } by {
      one_depth_serves_all(members, outer, division.level, division.members)
      prove every depth: Depth {
        if every name in division.members {
          members.is_within_by(outer, Member { level: division.level, name }, depth.levels)
        } {
          members.is_within(outer, member)
        }
      } by {
        prove every name in division.members {
          members.is_within_by(outer, Member { level: division.level, name }, max(depth.levels, 0))
        }

        name_the_depth(members, outer, member, Depth { levels: max(depth.levels, 0) + 1 })
      }
    }
  }
}

proof fn name_the_depth(members: Members, outer: Filter, member: Member, depth: Depth) {
  require members.is_within_by(outer, member, depth.levels)

  claim members.is_within(outer, member)
}

proof fn deeper_finds_no_less(
  members: Members,
  outer: Filter,
  member: Member,
  low: Int,
  high: Int,
) {
  require members.is_within_by(outer, member, low) and low <= high
  decreases max(low, 0)

  claim members.is_within_by(outer, member, high)

  if low > 0 {
    prove every lower: Member {
      if members.is_within_by(outer, lower, low - 1) {
        members.is_within_by(outer, lower, high - 1)
      }
    } by {
      deeper_finds_no_less(members, outer, lower, low - 1, high - 1)
    }
  }
}

spec fn are_within_by(
  members: Members,
  outer: Filter,
  level: Text,
  names: [Text],
  depth: Int,
) -> Bool {
  every name in names { members.is_within_by(outer, Member { level, name }, depth) }
}

// Each member is found at some depth, so all of them are found at the greatest of those.
proof fn one_depth_serves_all(members: Members, outer: Filter, level: Text, names: [Text]) {
  require every name in names { members.is_within(outer, Member { level, name }) }

  claim any depth: Depth { are_within_by(members, outer, level, names, depth.levels) }

  if names.last() is some(last) {
    rest = names[..names.size - 1]
    one_depth_serves_all(members, outer, level, rest)
    prove every a: Depth {
      every b: Depth {
        if are_within_by(members, outer, level, rest, a.levels)
            and members.is_within_by(outer, Member { level, name: last }, b.levels) {
          any depth: Depth { are_within_by(members, outer, level, names, depth.levels) }
        }
      }
    } by {
      most = Depth { levels: max(a.levels, b.levels) }

      // What's found at a lesser depth is still found at this one.
      prove every name in rest {
        members.is_within_by(outer, Member { level, name }, most.levels)
      }

      deeper_finds_no_less(members, outer, Member { level, name: last }, b.levels, most.levels)
    }
  }
}

proof fn member_loses_nothing(
  members: Members,
  outer: Filter,
  member: Member,
  depth: Int,
  fact: Fact,
) {
  require members.is_within_by(outer, member, depth) and members.are_true_of(fact)
  require belongs(fact, member)
  decreases max(depth, 0)

  claim passes(fact, outer)

  if depth > 0 {
    prove every lower: Member {
      if members.is_within_by(outer, lower, depth - 1) and belongs(fact, lower) {
        passes(fact, outer)
      }
    } by {
      member_loses_nothing(members, outer, lower, depth - 1, fact)
    }
  }
}

// The filter has all of these names, or if the answer is false, none of them.
spec fn matches(outer: Filter, level: Text, names: [Text], answer: Bool) -> Bool {
  outer.level == level and every name in names { outer.members.has(name) == answer }
}

spec fn Search.applies_to(self, outer: Filter, answer: Bool) -> Bool {
  if answer { matches(outer, @level, @met, true) } else { matches(outer, @level, @missed, false) }
}

spec fn Search.shows(self, members: Members, member: Member, answer: Bool) -> Bool {
  every outer: Filter {
    if @applies_to(outer, answer) { answer == members.is_within(outer, member) }
  }
}

spec fn Search.is_right(self, members: Members) -> Bool {
  every member, answer in @visited { @shows(members, member, answer) }
}

// It's for the same filter, and has only added names, each to the right list.
spec fn Search.continues(self, earlier: Search) -> Bool {
  @level == earlier.level
    and identical(@names, earlier.names)
    and (every name in earlier.met { @met.has(name) })
    and (every name in earlier.missed { @missed.has(name) })
    and (every name in @met { earlier.met.has(name) or @names.has(name) })
    and every name in @missed { earlier.missed.has(name) or not @names.has(name) }
}

pub spec fn Findings.are_true(self, members: Members) -> Bool {
  every key, known in @by_group {
    every it in known {
      every outer: Filter {
        if matches(outer, key.1, it.names.keys(), it.answer) {
          it.answer == members.is_within(outer, key.0)
        }
      }
    }
  }
}
