// Descriptions with the kind of slip that a person makes in a long list: a member is left out of
// its group, or is put in the wrong one. Some can't be told from the truth, and the rest have to be
// refused.

import random
import summaries { Catalog, NoAnswer, Request, Summary }
import ./places { Places }
import ./shop

type Member { level: Text, name: Text }

// For each listed member, all that the description shows it to lie in, including itself.
type Owners = Map<Member, Set<Member>>

pub fn with_a_slip(seed: u64) -> Places {
  var rng = random.new(seed)
  var known = places.made_up(edit rng)
  if known.nestings.is_empty() { return known }

  edit groups = known.nestings[rng.below(known.nestings.size)].groups
  if groups.is_empty() { return known }

  edit members = groups[rng.below(groups.size)].members
  moved = members.remove(rng.below(members.size))
  if rng.below(2) == 0 { groups[rng.below(groups.size)].members.push(moved) }
  groups.retain(group => not group.members.is_empty())
  known
}

// Starts with the lists, and applies two rules until they add nothing. What lies in a group lies in
// all that the group does. And if something lies in both a city and a region, and cities nest in
// regions, then that city lies in that region.
fn find_owners(known: Places) -> Owners {
  var owners = Owners()
  for nesting in known.nestings {
    for group in nesting.groups {
      whole = Member { level: nesting.parent, name: group.name }
      _ = owners.get_or_insert(whole, Set.of([whole]))
      for name in group.members {
        member = Member { level: nesting.level, name }
        owners.get_or_insert(member, Set.of([member])).add(whole)
      }
    }
  }

  loop {
    before = copy owners
    for member, above in before {
      for lower in above {
        owners[member].add_all(before[lower])
        for higher in above {
          if known.nests(lower.level, higher.level) { owners[lower].add(higher) }
        }
      }
    }

    if owners == before { return owners }
  }
}

// A member lies in two members of one level, or in a group whose list leaves it out.
fn is_contradictory(known: Places, owners: Owners) -> Bool {
  owners.any((member, above) => {
    Set.of(above.map(it => it.level)).size < above.size or known.nestings.any(nesting => {
      nesting.level == member.level and nesting.groups.any(group => {
        above.has(Member { level: nesting.parent, name: group.name })
          and not group.members.has(member.name)
      })
    })
  })
}

test "nothing lies in two groups of a level, or in one that leaves it out, by any argument" {
  set_time_limit(120s)
  var refused = 0
  for seed in 0..5_000 {
    known = with_a_slip(u64(seed))
    if not is_contradictory(known, find_owners(known)) { continue }
    expect known.mistake() is not none
    refused += 1
  }

  expect refused > 500
}

// Whether a summary of every other store is used for all of the group.
fn answers_without(known: Places, store: Text, group: Member) -> Bool {
  others = known.members("store").filter(name => name != store)
  stored = Summary {
    ..shop.summary("stored", :whole, 1),
    levels: ["store"],
    filters: [shop.only("store", others)],
  }

  catalog = Catalog([known.dimension(), shop.dimensions()[1]], shop.measures(), [stored])
  filters = [shop.only(group.level, [group.name])]
  request = Request { measures: ["sales"], period: stored.period, filters }
  _ = catalog.plan(request) catch NoAnswer(_) { return false }
  true
}

test "a summary that lacks a store never answers for a group that the store is shown to be in" {
  set_time_limit(120s)
  var tried = 0
  for seed in 0..5_000 {
    known = with_a_slip(u64(seed))
    if known.mistake() is not none { continue }

    for member, above in find_owners(known) {
      if member.level != "store" { continue }
      for group in above.filter(it => it != member) {
        expect not answers_without(known, member.name, group)
        tried += 1
      }
    }
  }

  expect tried > 5_000
}

// Whether a member can be given an owner at each level that it nests in, so that it's in a listed
// group just when it's in one of the group's members, and is in all that its owners are shown to be
// in. The name "" is for an owner that's unlisted.
fn has_a_place(known: Places, owners: Owners, member: Member) -> Bool {
  var choices: List<Map<Text, Text>> = [Map.of_pairs([(member.level, member.name)])]

  // Each level comes after those that nest in it.
  for level in known.levels().filter(it => it != member.level and known.nests(member.level, it)) {
    choices = choices
      .flat_map(choice => (known.members(level) + [""]).map(name => {
        var next = copy choice
        next[level] = name
        next
      }))
      .filter(choice => known.nestings.all(nesting => {
        lower = choice.get(nesting.level) else return true
        higher = choice.get(nesting.parent) else return true
        nesting.groups.all(group => (group.name == higher) == group.members.has(lower))
      }))
  }

  choices.any(choice => choice.all((level, name) => {
    above = owners.get(Member { level, name }) else return true
    above.all(it => choice.get(it.level) == it.name)
  }))
}

test "a description with a slip is refused only if it can't be true" {
  set_time_limit(120s)
  for seed in 0..5_000 {
    known = with_a_slip(u64(seed))
    if known.mistake() is none { continue }

    owners = find_owners(known)
    expect is_contradictory(known, owners)
      or owners.any((it, _) => not has_a_place(known, owners, it))
  }
}
