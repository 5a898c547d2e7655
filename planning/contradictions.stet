// Refuses groups that contradict each other, since a plan that went by one of them would lose or
// misplace the data that another speaks of.

part of members

// For each member, the name of what it must lie in at each higher level.
type Owners = Map<Member, Map<Text, Text>>

fn Members.refuse_contradictions(self, levels: Levels, parents: Map<Member, List<Member>>)
    fails Invalid {
  owners = @find_owners(levels, parents)
  for member, owned in owners { @check_is_listed(member, owned, parents.get(member) else []) }

  // Members of one level that lie in the same groups have the same places open to them, so only the
  // first needs the search.
  var searched = Set<(Text, List<Text>)>()
  for member, owned in owners {
    var above = List<Text>()
    for level, name in owned {
      if level != member.level { above.extend([level, name]) }
    }

    if searched.add((member.level, above)) { @check_has_place(member, levels, owners) }
  }
}

// Adds to the ancestors all that follows from how levels nest. If a store lies in Bergen and in the
// North, and cities nest in regions, then Bergen lies in the North, and so do its other stores.
fn Members.find_owners(self, levels: Levels, parents: Map<Member, List<Member>>) -> Owners
    fails Invalid {
  var inference = Inference { owners: @ancestors, pending: Deque() }
  for member, direct in parents {
    // With one route upward, it shows nothing that its parent doesn't.
    if direct.size == 1 { continue }

    for level, name in @ancestors[member] {
      for parent in direct { inference.overlap(levels, parent, Member { level, name }) }
    }
  }

  // allow(may-not-terminate): a member is queued only as it gets its one owner at some level.
  while inference.pending.pop_front() is some((member, group)) {
    for parent in parents.get(member) else [] { inference.overlap(levels, parent, group) }
    for division in @divisions.get(member) else [] {
      for name in division.members {
        inference.overlap(levels, Member { level: division.level, name }, group)
      }
    }
  }

  take inference.owners
}

// `pending` has each member with a new owner that its own parents and members don't yet know of.
// It's a queue so that a failure names the member that is nearest to the mistake.
type Inference { owners: Owners, pending: Deque<(Member, Member)> }

// Records that the member overlaps the group, and so lies in it if their levels nest.
fn Inference.overlap(edit self, levels: Levels, member: Member, group: Member) fails Invalid {
  if member.level == group.level or not levels.nests_in(member.level, group.level) { return }

  if @owners.get_or_insert(member, Map()).put(group.level, group.name) is some(other) {
    if other != group.name { fail :two_parents(member.name, other, group.name) }
  } else {
    @pending.push_back((member, group))
  }
}

// Fails if one of these groups lists its members at this one's level, and leaves it out.
fn Members.check_is_listed(self, member: Member, groups: Map<Text, Text>, parents: [Member])
    fails Invalid {
  for level, name in groups {
    group = Member { level, name }
    if @is_divided_into(group, member.level) and not parents.has(group) {
      fail :incomplete_group(name, member.name)
    }
  }
}

// A store that lies in the North has to be in one of the North's cities, even if none lists it.
fn Members.check_has_place(self, member: Member, levels: Levels, owners: Owners) fails Invalid {
  owned = owners[member]
  for level, name in owned {
    for division in @divisions.get(Member { level, name }) else [] {
      if not owned.has(division.level) and not @has_room(division, member, levels, owners) {
        fail :no_place(member.name, name, division.level)
      }
    }
  }
}

// Whether the member could lie in one of the division's, given that it isn't known to. A level that
// it doesn't nest in rules nothing out, since a city, say, may have no stores.
// allow(may-not-terminate): each call goes down a level, and levels can't nest in a circle.
fn Members.has_room(
  self,
  division: Filter,
  member: Member,
  levels: Levels,
  owners: Owners,
) -> Bool {
  if not levels.nests_in(member.level, division.level) { return true }

  owned = owners[member]
  not owned.has(division.level) and division.members.any(name => {
    home = Member { level: division.level, name }
    owners[home].all((level, owner) => (owned.get(level) else owner) == owner)
      and (@divisions.get(home) else []).all(it => @has_room(it, member, levels, owners))
  })
}
