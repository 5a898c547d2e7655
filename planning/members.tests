import random
import /tests/places { nesting }
import ./levels { Nesting }

fn only(level: Str, members: Str) -> Filter {
  Filter { level, members: members.words().map(word => "{word}") }
}

fn members_of(take nestings: List<Nesting>) -> Members {
  place = Dimension { name: "place", levels: ["store", "city", "region", "district"], nestings }
  Members([place], Levels([place]))
}

// Whether `outer` includes `inner`, with no earlier findings to go by.
fn Members.covers(self, outer: Filter, inner: Filter) -> Bool {
  var findings = Findings()
  @includes(outer, inner, edit findings)
}

// Nothing says which stores Rome has.
fn europe() -> Members {
  members_of([
    nesting("store", "city", [("Oslo", "s1 s2"), ("Bergen", "s3")]),
    nesting("city", "region", [("North", "Oslo Bergen"), ("South", "Rome")]),
    nesting("store", "district", [("Coast", "s2 s3"), ("Mixed", "s1 s4")]),
  ])
}

test "filters on one level are compared by their members, in any order" {
  expect europe().covers(only("city", "Lima Oslo"), only("city", "Oslo Lima Oslo"))
  expect not europe().covers(only("city", "Oslo"), only("city", "Oslo Bergen"))
}

test "a group includes what lies in it, at any depth" {
  expect europe().covers(only("region", "North"), only("store", "s1 s3"))
  expect not europe().covers(only("region", "North"), only("city", "Oslo Rome"))
}

test "all of a group's members include the group, and some of them don't" {
  expect europe().covers(only("store", "s1 s2 s3"), only("region", "North"))
  expect not europe().covers(only("store", "s1 s2"), only("region", "North"))
}

test "levels on different branches are compared through the level below them" {
  expect europe().covers(only("region", "North"), only("district", "Coast"))
  expect not europe().covers(only("region", "North South"), only("district", "Mixed"))
}

test "a group that's divided in two ways is included if either way is" {
  by_city = nesting("city", "region", [("North", "Oslo Bergen")])
  by_district = nesting("district", "region", [("North", "Coast Inland")])
  members = members_of([by_city, by_district])
  expect members.covers(only("city", "Oslo Bergen"), only("region", "North"))
  expect members.covers(only("district", "Coast Inland"), only("region", "North"))
  expect not members.covers(only("city", "Oslo"), only("region", "North"))
}

test "nothing is assumed about what isn't listed" {
  expect not europe().covers(only("region", "North South"), only("city", "Lima"))
  expect not europe().covers(only("store", "s1 s2 s3 s4"), only("city", "Rome"))
}

test "members of different levels are different, even with the same name" {
  expect not europe().covers(only("region", "Oslo"), only("city", "Oslo"))
}

test "a member can't have two parents, by any route" {
  expect members_of([
    nesting("store", "city", [("Oslo", "s1"), ("Rome", "s1")]),
  ]) fails :two_parents("s1", "Oslo", "Rome")
  expect members_of([
    nesting("store", "city", [("Oslo", "s1")]),
    nesting("city", "region", [("North", "Oslo")]),
    nesting("store", "region", [("South", "s1")]),
  ]) fails :two_parents("s1", "South", "North")
}

test "a group is listed once, with some members" {
  expect members_of([nesting("store", "city", [("Oslo", "")])]) fails :empty_group("Oslo")
  expect members_of([
    nesting("store", "city", [("Oslo", "s1"), ("Oslo", "s2")]),
  ]) fails :duplicate_group("Oslo")
}

test "a group can't leave out a member that lies in it by another route" {
  cities = nesting("store", "city", [("Oslo", "s1 s2")])
  regions = nesting("city", "region", [("North", "Oslo")])
  expect members_of([
    cities,
    regions,
    nesting("store", "region", [("North", "s1")]),
  ]) fails :incomplete_group("North", "s2")

  whole = members_of([cities, regions, nesting("store", "region", [("North", "s2 s1")])])
  expect whole.covers(only("city", "Oslo"), only("region", "North"))
}

test "a store that's in three groups shows what lies in what, as one in two does" {
  expect members_of([
    nesting("store", "city", [("Oslo", "s1"), ("Bergen", "s2")]),
    nesting("store", "district", [("Coast", "s1 s2")]),
    nesting("store", "region", [("North", "s1 s2")]),
    nesting("city", "region", [("North", "Oslo")]),
  ]) fails :incomplete_group("North", "Bergen")
}

test "in made-up hierarchies, a filter includes just what the groups show, and never wrongly" {
  set_time_limit(120s)
  var included = 0, unknown = 0
  for seed in 0..300 {
    var rng = random.new(u64(seed))
    known = places.made_up(edit rng)
    members = Members([known.dimension()], Levels([known.dimension()]))
    for inner_level in known.levels() {
      for outer_level in known.levels() {
        inner = Filter { level: inner_level, members: rng.sample(known.members(inner_level), 2) }
        var outer = Filter { level: outer_level, members: known.spanning(outer_level, inner) }
        if rng.below(4) == 0 { _ = outer.members.pop() }

        is_included = members.covers(outer, inner)
        expect is_included == known.is_known_to_include(outer, inner)
        expect known.really_includes(outer, inner) or not is_included
        if is_included and inner_level != outer_level { included += 1 }
        if known.really_includes(outer, inner) and not is_included { unknown += 1 }
      }
    }
  }

  expect included > 1_000 and unknown > 1_000
}

test "what was found for other filters never changes whether one includes a group" {
  set_time_limit(120s)
  var included = 0
  for seed in 0..100 {
    var rng = random.new(u64(seed)), findings = Findings()
    known = places.made_up(edit rng)
    members = Members([known.dimension()], Levels([known.dimension()]))
    for _ in 0..200 {
      [outer, inner] = rng.sample(known.levels(), 2).map(level => {
        count = 1 + rng.below(4)
        Filter { level, members: rng.sample(known.members(level), count) }
      }) else panic("there are five levels")

      is_included = members.includes(outer, inner, edit findings)
      expect is_included == known.is_known_to_include(outer, inner)
      if is_included { included += 1 }
    }
  }

  expect 2_000 < included < 18_000
}
