// Hierarchies of places. Each has the truth about its stores, and what a catalog is told of that.
// Only `mistake` calls the package's own rules.

import random
import summaries { Catalog, Dimension, Filter, Group, Invalid, Nesting }
import ./shop

pub data Places {
  // For each level, the member that each store really belongs to.
  owners: Map<Text, List<Text>>,
  nestings: List<Nesting>,
  // Whether stores nest in every level and every group is listed, so that a catalog knows the
  // truth.
  is_fully_listed: Bool,
}

// Each group is a name and its members, with spaces between them.
pub fn nesting(level: Str, parent: Str, listed: [(Str, Str)]) -> Nesting {
  groups =
    listed.map(((name, members)) => Group { name, members: members.words().map(it => "{it}") })
  Nesting { level, parent, groups }
}

pub fn of_shop() -> Places {
  var owners = Map<Text, List<Text>>()
  owners["store"] = ["s1", "s2", "s3", "s4"]
  owners["city"] = ["Oslo", "Oslo", "Bergen", "Rome"]
  owners["region"] = ["North", "North", "North", "South"]
  owners["district"] = ["Inland", "Coast", "Coast", "Inland"]
  Places { owners, nestings: shop.dimensions()[0].nestings, is_fully_listed: true }
}

// Five stores, whose levels may branch, join again and skip a level. Every level uses the same
// names for its members, so mixing two levels up shows.
pub fn made_up(edit rng: random.Rng) -> Places {
  var places = Places { owners: Map(), nestings: [], is_fully_listed: rng.below(4) == 0 }
  places.owners["store"] = ["a", "b", "c", "d", "e"]
  for level in ["city", "district", "region", "country"] {
    var below = List<Text>()
    for lower in places.levels() {
      if rng.below(2) == 0 { below.push(lower) }
    }

    if below.is_empty() and places.is_fully_listed { below.push("store") }
    places.add_level(edit rng, level, below)
  }

  rng.shuffle(edit places.nestings)
  places
}

fn Places.add_level(edit self, edit rng: random.Rng, level: Text, below: [Text]) {
  var owners = copy @owners["store"]
  rng.shuffle(edit owners)
  for _ in 0..rng.below(3) { merge(edit owners, rng.below(5), rng.below(5)) }
  for lower in below {
    for store, member in @owners[lower] {
      merge(edit owners, store, @owners[lower].find(member) else panic("it's there"))
    }
  }

  @owners[level] = owners
  for lower in below {
    var groups = List<Group>()
    for name in @members(level) {
      if @is_fully_listed or rng.below(3) > 0 {
        groups.push(Group { name, members: @spanning(lower, Filter { level, members: [name] }) })
      }
    }

    @nestings.push(Nesting { level: lower, parent: level, groups })
  }
}

// Makes one member out of the two that these stores belong to.
fn merge(edit owners: List<Text>, store: Int, other: Int) {
  owners = owners.map(name => if name == owners[store] { owners[other] } else { name })
}

pub fn Places.dimension(self) -> Dimension {
  Dimension { name: "place", levels: @levels(), nestings: @nestings }
}

// Why a catalog refuses this hierarchy, if it does.
pub fn Places.mistake(self) -> Invalid? {
  _ = Catalog([@dimension()], [], []) catch Invalid(mistake) { return mistake }
  none
}

pub fn Places.levels(self) -> List<Text> { @owners.keys() }

pub fn Places.members(self, level: Str) -> List<Text> { Set.of(@owners[level]).keys() }

pub fn Places.nests(self, fine: Str, coarse: Str) -> Bool {
  fine == coarse or @nestings.any(it => it.level == fine and @nests(it.parent, coarse))
}

// The members of `level` that have any store that the filter lets through.
pub fn Places.spanning(self, level: Str, filter: Filter) -> List<Text> {
  var names = List<Text>()
  for store, owner in @owners[filter.level] {
    if filter.members.has(owner) { names.push_unique(@owners[level][store]) }
  }

  names
}

pub fn Places.really_includes(self, outer: Filter, inner: Filter) -> Bool {
  @spanning(outer.level, inner).all(name => outer.members.has(name))
}

// Marks the outer filter's members, then all that's listed in those, and then each group whose
// members are all marked. No chain of nestings is longer than the list of levels.
pub fn Places.is_known_to_include(self, outer: Filter, inner: Filter) -> Bool {
  if @is_fully_listed { return @really_includes(outer, inner) }

  var marked = Set.of(outer.members.map(name => "{outer.level} {name}"))
  for is_going_down in [true, false] {
    for _ in @levels() {
      for nesting in @nestings {
        for group in nesting.groups {
          whole = "{nesting.parent} {group.name}"
          members = group.members.map(name => "{nesting.level} {name}")
          if is_going_down and marked.has(whole) { marked.extend(members) }
          if not is_going_down and members.all(it => marked.has(it)) { marked.add(whole) }
        }
      }
    }
  }

  inner.members.all(name => marked.has("{inner.level} {name}"))
}
