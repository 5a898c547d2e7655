// Which members make up which, and so whether one filter lets through all that another does.

part proofs/members

import graph
import ./invalid { Invalid }
import ./levels { Dimension, Group, Nesting }

// Lets through only the data of these members of a level. They needn't be in any Group.
pub data Filter { level: Text, members: List<Text> }

pub Filter is Shown {
  fn text(self) -> Text { "{@level} in ({@members.join(", ")})" }
}

type Member { level: Text, name: Text }

pub type Members {
  // For each member that is in a group, the name of what it lies in at each higher level.
  ancestors: Map<Member, Map<Text, Text>>,
  // For each group, the ways to divide it. Each lists all of its members at one lower level.
  divisions: Map<Member, List<Filter>>,
}

// The dimensions have to have passed `Levels.new`, which rules out circles.
pub fn Members.new(dimensions: [Dimension]) -> Members fails Invalid {
  var members = Members { ancestors: Map(), divisions: Map() }
  var parents = Map<Member, List<Member>>()
  for nesting in dimensions.flat_map(dimension => dimension.nestings) {
    for group in nesting.groups {
      members.add_division(nesting, group)
      for name in group.members {
        edit known = parents.get_or_insert(Member { level: nesting.level, name }, [])
        known.push(Member { level: nesting.parent, name: group.name })
      }
    }
  }

  for member, direct in parents {
    ancestors = find_ancestors(member, parents)
    for level, name in ancestors {
      group = Member { level, name }
      if members.is_divided_into(group, member.level) and not direct.has(group) {
        fail :incomplete_group(name, member.name)
      }
    }

    members.ancestors[member] = ancestors
  }

  members
}

fn Members.add_division(edit self, nesting: Nesting, group: Group) fails Invalid {
  // Any filter at all would seem to cover an empty group.
  if group.members.is_empty() { fail :empty_group(group.name) }

  // If a group were listed in two halves, each would be taken for all of it.
  edit divisions = @divisions.get_or_insert(Member { level: nesting.parent, name: group.name }, [])
  if divisions.any(known => known.level == nesting.level) { fail :duplicate_group(group.name) }
  divisions.push(Filter { level: nesting.level, members: group.members })
}

fn Members.is_divided_into(self, group: Member, level: Str) -> Bool {
  @divisions.get(group) is some(divisions) and divisions.any(division => division.level == level)
}

// Fails if any two routes lead to different members of one level, since the levels then don't nest.
fn find_ancestors(member: Member, parents: Map<Member, List<Member>>) -> Map<Text, Text>
    fails Invalid {
  var ancestors = Map<Text, Text>()
  for ancestor in graph.reachable([member], child => parents.get(child) else []) {
    if ancestors.get(ancestor.level) is some(other) {
      fail :two_parents(member.name, other, ancestor.name)
    }

    ancestors[ancestor.level] = ancestor.name
  }

  ancestors
}

// Whether `outer` is known to let through everything that `inner` does. That's so if each member of
// `inner` is one of `outer`'s, lies in one, or is made up of members that are all let through.
pub fn Members.includes(self, outer: Filter, inner: Filter) -> Bool {
  claim result == @is_known_to_include(outer, inner)

  var search = Search {
    level: outer.level,
    names: Set.of(outer.members),
    answers: Map(),
    outer: proof_only(outer),
  }

  search.lets_through_all(self, inner)
}

// The answers are kept because several routes through the levels can lead to one group.
type Search { level: Text, names: Set<Text>, answers: Map<Member, Bool>, outer: ProofOnly<Filter> }

// allow(may-not-terminate): each call goes down a level, and levels can't nest in a circle.
fn Search.lets_through_all(edit self, members: Members, filter: Filter) -> Bool {
  proved require @is_right(members)

  claim @is_right(members) and @outer == old @outer
  claim result == members.is_known_to_include(@outer, filter)

  filter.members.all(name => @lets_through(members, Member { level: filter.level, name }))
}

fn Search.lets_through(edit self, members: Members, member: Member) -> Bool {
  proved require @is_right(members)

  claim @is_right(members) and @outer == old @outer
  claim result == members.is_within(@outer, member)

  proof within_unfolds(members, @outer, member)
  if member.level == @level { return @names.has(member.name) }
  if members.ancestors.get(member) is some(ancestors) and ancestors.get(@level) is some(name) {
    return @names.has(name)
  }

  if @answers.get(member) is some(answer) { return answer }
  divisions = members.divisions.get(member) else return false
  spec outer = @outer
  answer = divisions.any(division => {
    invariant @is_right(members) and @outer == outer

    @lets_through_all(members, division)
  })

  prove answer == any division in divisions { members.is_known_to_include(outer, division) }
  prove answer == members.is_within(outer, member)
  @answers[member] = answer
  answer
}

// The claims above are written in these terms.

pub spec fn Members.is_known_to_include(self, outer: Filter, inner: Filter) -> Bool {
  every name in inner.members { @is_within(outer, Member { level: inner.level, name }) }
}

spec data Depth { levels: Int }

spec fn Members.is_within(self, outer: Filter, member: Member) -> Bool {
  opaque

  any depth: Depth { @is_within_by(outer, member, depth.levels) }
}

// The member is one of the filter's or lies in one. Or, if it's not known what it lies in, there's
// some way to divide it into members that are all within the filter, in at most `depth` steps.
spec fn Members.is_within_by(self, outer: Filter, member: Member, depth: Int) -> Bool {
  decreases max(depth, 0)

  if @owner(member, outer.level) is some(name) { return outer.members.has(name) }
  depth > 0 and any division in @divisions_of(member) {
    every name in division.members {
      @is_within_by(outer, Member { level: division.level, name }, depth - 1)
    }
  }
}

// The member of this level that a member is, or is known to lie in.
spec fn Members.owner(self, member: Member, level: Text) -> Text? {
  if member.level == level { return member.name }
  (try @ancestors.get(member)).get(level)
}

spec fn Members.divisions_of(self, group: Member) -> [Filter] { @divisions.get(group) else [] }
