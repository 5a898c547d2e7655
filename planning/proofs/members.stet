// Why the hierarchy takes in every group, and knows nothing that doesn't follow from them.

part of members

spec fn are_listings_of(dimensions: [Dimension], listings: [Listing]) -> Bool {
  (every given: GivenListing {
    if is_listed(dimensions, given) {
      any it in listings { it.stands_for(given) }
    }
  })
    and every it in listings {
      every fact: Fact {
        if follows(fact, dimensions) { belongs(fact, it.group) == passes(fact, it.division) }
      }
    }
}

spec fn parents_of(parents: Map<Member, List<Member>>, member: Member) -> [Member] {
  parents.get(member) else []
}

spec fn agrees(fact: Fact, listings: [Listing]) -> Bool {
  every it in listings { belongs(fact, it.group) == passes(fact, it.division) }
}

spec fn Members.follow_from(self, listings: [Listing]) -> Bool {
  every fact: Fact {
    if agrees(fact, listings) { @are_true_of(fact) }
  }
}

// The group is a parent of its first `count` members.
spec fn links(parents: Map<Member, List<Member>>, listing: Listing, count: Int) -> Bool {
  every i, name in listing.division.members {
    if i < count {
      parents_of(parents, Member { level: listing.division.level, name }).has(listing.group)
    }
  }
}

spec fn links_all(parents: Map<Member, List<Member>>, listings: [Listing]) -> Bool {
  every it in listings { links(parents, it, it.division.members.size) }
}

spec fn links_follow_from(parents: Map<Member, List<Member>>, listings: [Listing]) -> Bool {
  every fact: Fact {
    if agrees(fact, listings) { are_true_links(parents, fact) }
  }
}

spec fn are_true_links(parents: Map<Member, List<Member>>, fact: Fact) -> Bool {
  every child, direct in parents {
    if belongs(fact, child) {
      every parent in direct { belongs(fact, parent) }
    }
  }
}

// They include the member itself, and the parents of each one.
spec fn are_all_ancestors(
  parents: Map<Member, List<Member>>,
  member: Member,
  ancestors: Map<Text, Text>,
) -> Bool {
  belongs(ancestors, member) and are_true_links(parents, ancestors)
}

proof fn reached_are_true(
  parents: Map<Member, List<Member>>,
  start: Member,
  reached: [Member],
  fact: Fact,
) {
  require are_true_links(parents, fact) and belongs(fact, start)
  require every at, it in reached {
    it == start or any earlier in 0..at { parents_of(parents, reached[earlier]).has(it) }
  }

  claim every it in reached { belongs(fact, it) }

  if reached.size > 0 {
    reached_are_true(parents, start, reached[..reached.size - 1], fact)
  }
}

proof fn ancestors_enclose(members: Members, parents: Map<Member, List<Member>>, listing: Listing) {
  require links(parents, listing, listing.division.members.size)
  require every it, _ in parents { members.ancestors.has(it) }
  require every it, known in members.ancestors { are_all_ancestors(parents, it, known) }

  claim members.encloses(listing)

  prove every name in listing.division.members {
    parents.get(Member { level: listing.division.level, name }) is some(direct)
      and direct.has(listing.group)
  }
}
