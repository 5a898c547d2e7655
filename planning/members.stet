// Which members make up which, as the catalog's groups describe it.

part contradictions, inclusion, proofs/members, proofs/inclusion

import graph
import ./invalid { Invalid }
import ./levels { Dimension, Group, Levels }
import ./lists { without_repeats }

// Lets through only the data of these members of a level. They needn't be in any Group.
pub data Filter { level: Text, members: List<Text> }

pub Filter is Shown {
  fn text(self) -> Text { "{@level} in ({@members.join(", ")})" }
}

type Member { level: Text, name: Text }

// A Group with the levels of its Nesting filled in.
type Listing { group: Member, division: Filter }
  // A city that was listed again and again would be gone through that often for each of its stores.
  claim @division.members.all_distinct(name => name)

pub type Members {
  // For each member that is in a group, the name of what it lies in at each higher level.
  ancestors: Map<Member, Map<Text, Text>>,
  // For each group, the ways to divide it. Each lists all of its members at one lower level.
  divisions: Map<Member, List<Filter>>,
}

// The levels have to be those of these dimensions, which shows that they have no circles.
pub fn Members.new(dimensions: [Dimension], levels: Levels) -> Members fails Invalid {
  claim if succeeds { result.match_groups(dimensions) }

  listings = list_groups(dimensions)
  parents = find_parents(listings)
  var members = Members { ancestors: Map(), divisions: Map() }
  for listing in listings {
    invariant members.ancestors.is_empty() and members.follow_from(listings)

    members.add_division(listing)
  }

  for member, _ in parents {
    invariant members.follow_from(listings) and every it in listings { members.divides(it) }
    invariant every it, _ in parents { _rest.has(it) or members.ancestors.has(it) }
    invariant every it, known in members.ancestors { are_all_ancestors(parents, it, known) }

    members.ancestors[member] = find_ancestors(member, parents)
  }

  prove every it in listings { members.encloses(it) } by { ancestors_enclose(members, parents, it) }
  members.refuse_contradictions(levels, parents)
  members
}

fn list_groups(dimensions: [Dimension]) -> List<Listing> {
  claim are_listings_of(dimensions, result)

  prove every dimension in dimensions {
    every nesting in dimension.nestings {
      every group in nesting.groups {
        is_listed(dimensions, GivenListing {
          group: Member { level: nesting.parent, name: group.name },
          division: Filter { level: nesting.level, members: group.members },
        })
      }
    }
  }

  dimensions.flat_map(dimension => dimension.nestings).flat_map(nesting => {
    nesting.groups.map(group => Listing {
      group: Member { level: nesting.parent, name: group.name },
      division: Filter { level: nesting.level, members: without_repeats(group.members) },
    })
  })
}

fn Members.add_division(edit self, listing: Listing) fails Invalid {
  claim identical(@ancestors, old @ancestors)
  claim if succeeds {
    every group: Member {
      @divisions_of(group)
        == (old self).divisions_of(group)
          + if group == listing.group { [listing.division] } else { [] }
    }
  }

  Listing { group, division } = listing

  // Any filter at all would seem to cover an empty group.
  if division.members.is_empty() { fail :empty_group(group.name) }

  // If a group were listed in two halves, each would be taken for all of it.
  if @is_divided_into(group, division.level) { fail :duplicate_group(group.name) }
  @divisions.get_or_insert(group, []).push(division)
}

fn Members.is_divided_into(self, group: Member, level: Str) -> Bool {
  @divisions.get(group) is some(divisions) and divisions.any(division => division.level == level)
}

// Returns the groups that list each member.
fn find_parents(listings: [Listing]) -> Map<Member, List<Member>> {
  claim links_all(result, listings) and links_follow_from(result, listings)

  var parents = Map<Member, List<Member>>()
  for at, listing in listings {
    invariant links_all(parents, listings[..at]) and links_follow_from(parents, listings)

    for count, name in listing.division.members {
      invariant links_all(parents, listings[..at]) and links_follow_from(parents, listings)
      invariant links(parents, listing, count)

      parents.get_or_insert(Member { level: listing.division.level, name }, []).push(listing.group)
    }
  }

  parents
}

// Fails if any two routes lead to different members of one level, since the levels then don't nest.
fn find_ancestors(member: Member, parents: Map<Member, List<Member>>) -> Map<Text, Text>
    fails Invalid {
  claim if succeeds { are_all_ancestors(parents, member, result) }
  claim if succeeds {
    every fact: Fact {
      if are_true_links(parents, fact) and belongs(fact, member) {
        every level, name in result { fact.get(level) == name }
      }
    }
  }

  reached = graph.reachable([member], child => parents.get(child) else [])
  prove every fact: Fact {
    if are_true_links(parents, fact) and belongs(fact, member) {
      every it in reached { belongs(fact, it) }
    }
  } by {
    reached_are_true(parents, member, reached.keys(), fact)
  }

  var ancestors = Map<Text, Text>()
  for ancestor in reached {
    invariant every it in reached { _rest.has(it) or ancestors.get(it.level) == it.name }
    invariant every level, name in ancestors { reached.has(Member { level, name }) }

    if ancestors.get(ancestor.level) is some(other) {
      fail :two_parents(member.name, other, ancestor.name)
    }

    ancestors[ancestor.level] = ancestor.name
  }

  ancestors
}

// The claims above are written in these terms.

// One item of raw data, such as a sale. For each level, it has the member that the item belongs to.
pub type Fact = Map<Text, Text>

pub spec fn passes(fact: Fact, filter: Filter) -> Bool {
  fact.get(filter.level) is some(name) and filter.members.has(name)
}

spec fn belongs(fact: Fact, member: Member) -> Bool { fact.get(member.level) == member.name }

// A listing as the description gives it, which may repeat its members.
spec data GivenListing { group: Member, division: Filter }

spec fn Listing.stands_for(self, given: GivenListing) -> Bool {
  @group == given.group and @division.level == given.division.level and every name: Text {
    @division.members.has(name) == given.division.members.has(name)
  }
}

spec fn is_listed(dimensions: [Dimension], listing: GivenListing) -> Bool {
  any dimension in dimensions {
    any nesting in dimension.nestings {
      nesting.parent == listing.group.level
        and nesting.level == listing.division.level
        and nesting.groups.has(Group {
          name: listing.group.name,
          members: listing.division.members,
        })
    }
  }
}

// As the description says, the fact belongs to a group just when it belongs to one of its members.
pub spec fn follows(fact: Fact, dimensions: [Dimension]) -> Bool {
  every it: GivenListing {
    if is_listed(dimensions, it) { belongs(fact, it.group) == passes(fact, it.division) }
  }
}

// The fact contradicts nothing that's known about members.
pub spec fn Members.are_true_of(self, fact: Fact) -> Bool {
  (every member, ancestors in @ancestors {
    if belongs(fact, member) {
      every level, name in ancestors { fact.get(level) == name }
    }
  })
    and every group: Member {
      if belongs(fact, group) {
        every division in @divisions_of(group) { passes(fact, division) }
      }
    }
}

// Every group has been taken in, and nothing is known that doesn't follow from the groups.
pub spec fn Members.match_groups(self, dimensions: [Dimension]) -> Bool {
  (every given: GivenListing {
    if is_listed(dimensions, given) {
      any it: Listing { it.stands_for(given) and @divides(it) and @encloses(it) }
    }
  })
    and every fact: Fact {
      if follows(fact, dimensions) { @are_true_of(fact) }
    }
}

spec fn Members.divides(self, listing: Listing) -> Bool {
  @divisions_of(listing.group).has(listing.division)
}

// The group's members, and all that's known to lie in them, are known to lie in the group.
spec fn Members.encloses(self, listing: Listing) -> Bool {
  every member: Member {
    if @owner(member, listing.division.level) is some(name) and listing.division.members.has(name) {
      @owner(member, listing.group.level) == listing.group.name
    }
  }
}

// The member of this level that a member is, or is known to lie in.
spec fn Members.owner(self, member: Member, level: Text) -> Text? {
  if member.level == level { return member.name }
  (try @ancestors.get(member)).get(level)
}

spec fn Members.divisions_of(self, group: Member) -> [Filter] { @divisions.get(group) else [] }
