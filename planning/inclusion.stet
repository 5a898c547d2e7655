// Whether one filter lets through all that another does. Where their levels are on different
// branches, such as countries and chains, this searches down through the groups.

part of members

// Whether `outer` is known to let through everything that `inner` does. That's so if each member of
// `inner` is one of `outer`'s, lies in one, or is made up of members that are all let through.
pub fn Members.includes(self, outer: Filter, inner: Filter, edit findings: Findings) -> Bool {
  proved require findings.are_true(self)

  claim result == @is_known_to_include(outer, inner) and findings.are_true(self)

  names = Set.of(outer.members)
  inner.members.all(name => {
    @includes_member(outer, names, Member { level: inner.level, name }, edit findings)
  })
}

// What finished searches have shown, for each group and each level of a filter. Many summaries have
// filters that are much alike, and this saves going through a group's members for each of them.
pub type Findings { by_group: Map<(Member, Text), List<Finding>> }

// A filter with all of these names lets the group through. Or, if the answer is false, a filter
// with none of them doesn't.
//
// That holds because a search only asks whether its filter has a name, and a yes can only help. A
// group that got through needed just the names that were met, whatever else a later filter has or
// lacks. A group that didn't can only get through a filter that has some name that was missed.
type Finding { answer: Bool, names: Set<Text> }

pub fn Findings.new() -> Findings { Findings { by_group: Map() } }

// Only searches if neither the member's owner nor an earlier finding settles it. `names` has the
// members of `outer`.
fn Members.includes_member(
  self,
  outer: Filter,
  names: Set<Text>,
  member: Member,
  edit findings: Findings,
) -> Bool {
  proved require findings.are_true(self)
  proved require every name: Text { names.has(name) == outer.members.has(name) }

  claim result == @is_within(outer, member) and findings.are_true(self)

  proof within_unfolds(self, outer, member)
  if @find_owner(member, outer.level) is some(name) { return names.has(name) }

  edit known = findings.by_group.get_or_insert((member, outer.level), [])
  for it in known {
    if it.names.all(name => names.has(name) == it.answer) { return it.answer }
  }

  var search = Search { level: outer.level, names, visited: Map(), met: [], missed: [] }
  answer = search.visit_divisions(self, member)
  known.push(Finding { answer, names: Set.of(if answer { search.met } else { search.missed }) })
  answer
}

fn Members.find_owner(self, member: Member, level: Text) -> read Text? {
  claim result == @owner(member, level)

  if member.level == level { return member.name }
  (try @ancestors.get(member)).get(level)
}

// One search down from a group, for a filter with this level and these names. Each `visit` method
// returns whether the filter lets through what it visits.
type Search {
  level: read Text,
  names: read Set<Text>,
  // Several routes through the levels can lead to one group, and it's only gone through once. These
  // aren't kept as findings, which would each need a set of names of their own.
  visited: Map<Member, Bool>,
  // The names that were looked for, by whether the filter has them. One list becomes the finding.
  met: List<Text>,
  missed: List<Text>,
}

// A group is let through if any one way of dividing it is.
fn Search.visit_divisions(edit self, members: Members, group: Member) -> Bool {
  proved require @is_right(members) and members.owner(group, @level) is none

  claim @is_right(members) and @continues(old self)
  claim @shows(members, group, result)

  prove every outer: Filter { members.unfolds(outer, group) } by {
    within_unfolds(members, outer, group)
  }

  divisions = members.divisions.get(group) else return false
  for at, division in divisions {
    invariant every outer: Filter {
      if @applies_to(outer, false) {
        every earlier in divisions[..at] { not members.is_known_to_include(outer, earlier) }
      }
    }

    if @visit_all(members, division) { return true }
  }

  false
}

// allow(may-not-terminate): each call goes down a level, and levels can't nest in a circle.
fn Search.visit_all(edit self, members: Members, division: Filter) -> Bool {
  proved require @is_right(members)

  claim @is_right(members) and @continues(old self)
  claim every outer: Filter {
    if @applies_to(outer, result) { result == members.is_known_to_include(outer, division) }
  }

  division.members.all(name => @visit(members, Member { level: division.level, name }))
}

fn Search.visit(edit self, members: Members, member: Member) -> Bool {
  proved require @is_right(members)

  claim @is_right(members) and @continues(old self)
  claim @shows(members, member, result)

  if members.find_owner(member, @level) is some(name) {
    is_named = @names.has(name)
    edit noted = if is_named { @met } else { @missed }

    // Thousands of stores in a row may have one owner, and this saves copying its name for each.
    // Any other repeat is harmless, and is dropped when the list becomes a set.
    if noted.last() != name { noted.push(name) }
    return is_named
  }

  if @visited.get(member) is some(answer) { return answer }
  answer = @visit_divisions(members, member)
  @visited[member] = answer
  answer
}

// The claims above are written in these terms.

// If one filter is said to include another, it stops no fact that the other lets through.
pub proof fn inclusion_loses_nothing(members: Members, outer: Filter, inner: Filter, fact: Fact) {
  require members.is_known_to_include(outer, inner) and members.are_true_of(fact)
  require passes(fact, inner)

  claim passes(fact, outer)

  if fact.get(inner.level) is some(name) {
    member = Member { level: inner.level, name }
    prove every depth: Depth {
      if members.is_within_by(outer, member, depth.levels) { passes(fact, outer) }
    } by {
      member_loses_nothing(members, outer, member, depth.levels, fact)
    }
  }
}

pub spec fn Members.is_known_to_include(self, outer: Filter, inner: Filter) -> Bool {
  every name in inner.members { @is_within(outer, Member { level: inner.level, name }) }
}

spec data Depth { levels: Int }

spec fn Members.is_within(self, outer: Filter, member: Member) -> Bool {
  opaque

  any depth: Depth { @is_within_by(outer, member, depth.levels) }
}

// The member is one of the filter's or lies in one. Or, if it's not known what it lies in, there's
// some way to divide it into members that are all within the filter, in at most `depth` steps.
spec fn Members.is_within_by(self, outer: Filter, member: Member, depth: Int) -> Bool {
  decreases max(depth, 0)

  if @owner(member, outer.level) is some(name) { return outer.members.has(name) }
  depth > 0 and any division in @divisions_of(member) {
    every name in division.members {
      @is_within_by(outer, Member { level: division.level, name }, depth - 1)
    }
  }
}
