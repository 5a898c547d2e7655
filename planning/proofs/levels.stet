// Why a search of the nestings finds just the levels that a chain of them leads to.

part of levels

// `after` has these levels of the dimension as well, and the others are as they were.
spec fn Levels.grows_into(self, after: Levels, dimension: Dimension, names: [Text]) -> Bool {
  (every name in names {
    not @by_name.has(name) and after.match_level(dimension, name)
  })
    and every name: Text {
      names.has(name) or identical(after.by_name.get(name), @by_name.get(name))
    }
}

spec fn is_parent(dimension: Dimension, level: Str, parent: Text) -> Bool {
  any it in dimension.nestings { it.level == level and it.parent == parent }
}

proof fn reached_by_chains(dimension: Dimension, start: Text, reached: [Text]) {
  require every at, it in reached {
    it == start or any earlier in 0..at { is_parent(dimension, reached[earlier], it) }
  }

  claim every it in reached { leads_to(dimension, start, it) }

  if reached.last() is some(last) {
    reached_by_chains(dimension, start, reached[..reached.size - 1])
    name_the_chain(dimension, start, start, Chain { length: 0 })
    prove every it in dimension.nestings {
      every chain: Chain {
        if leads_by(dimension, start, it.level, chain.length) {
          leads_to(dimension, start, it.parent)
        }
      }
    } by {
      name_the_chain(dimension, start, it.parent, Chain { length: max(chain.length, 0) + 1 })
    }
  }
}

proof fn name_the_chain(dimension: Dimension, fine: Text, coarse: Text, chain: Chain) {
  require leads_by(dimension, fine, coarse, chain.length)

  claim leads_to(dimension, fine, coarse)
}

proof fn chains_stay_inside(
  dimension: Dimension,
  fine: Text,
  coarse: Text,
  length: Int,
  found: Set<Text>,
) {
  require found.has(fine) and leads_by(dimension, fine, coarse, length)
  require every it in dimension.nestings {
    if found.has(it.level) { found.has(it.parent) }
  }

  decreases max(length, 0)

  claim found.has(coarse)

  if length > 0 {
    prove every it in dimension.nestings {
      if leads_by(dimension, fine, it.level, length - 1) { found.has(it.level) }
    } by {
      chains_stay_inside(dimension, fine, it.level, length - 1, found)
    }
  }
}
