// The levels of every dimension but time, and how they nest.

part proofs/levels

import graph
import ./invalid { Invalid }

// The name of the one dimension that is built in.
pub const time_dimension = "time"

// Something that totals are broken down by, such as place. No two levels may have the same name,
// even in different dimensions. Two levels nest only if a chain of nestings says so.
pub data Dimension { name: Text, levels: List<Text>, nestings: List<Nesting> = [] }

// Says that each member of `level` lies in exactly one member of `parent`. The groups are
// optional. They let a filter on one level be compared with a filter on another.
pub data Nesting { level: Text, parent: Text, groups: List<Group> = [] }

// A member of the parent level, and ALL of the members that make it up. If one is left out, a
// summary that lacks it will be taken to cover the whole group.
pub data Group { name: Text, members: List<Text> }

// `enclosing` has the level itself and every level that it nests in.
type Level { dimension: Text, enclosing: Set<Text> }

pub type Levels { dimensions: Set<Text>, by_name: Map<Text, Level> }

pub fn Levels.new(dimensions: [Dimension]) -> Levels fails Invalid {
  claim if succeeds { result.match_nestings(dimensions) }

  var levels = Levels { dimensions: Set(), by_name: Map() }
  levels.dimensions.add(time_dimension)
  for at, dimension in dimensions {
    invariant levels.match_nestings(dimensions[..at])

    levels.add(dimension)
  }

  levels
}

fn Levels.add(edit self, dimension: Dimension) fails Invalid {
  claim if succeeds { (old self).grows_into(self, dimension, dimension.levels) }

  if @dimensions.has(dimension.name) { fail :duplicate_dimension(dimension.name) }
  @dimensions.add(dimension.name)
  check_nestings(dimension)

  for at, name in dimension.levels {
    invariant (old self).grows_into(self, dimension, dimension.levels[..at])

    if @by_name.has(name) { fail :duplicate_level(name) }
    @by_name[name] = Level { dimension: dimension.name, enclosing: find_enclosing(dimension, name) }
  }
}

fn find_enclosing(dimension: Dimension, name: Text) -> Set<Text> {
  claim every coarse: Text { result.has(coarse) == leads_to(dimension, name, coarse) }

  enclosing = graph.reachable([name], level => parents(dimension, level))
  proof reached_by_chains(dimension, name, enclosing.keys())
  prove every coarse: Text {
    every chain: Chain {
      if leads_by(dimension, name, coarse, chain.length) { enclosing.has(coarse) }
    }
  } by {
    chains_stay_inside(dimension, name, coarse, chain.length, enclosing)
  }

  enclosing
}

fn check_nestings(dimension: Dimension) fails Invalid {
  for nesting in dimension.nestings {
    for level in [nesting.level, nesting.parent] {
      if not dimension.levels.has(level) { fail :foreign_level(level, dimension.name) }
    }
  }

  edges = dimension.nestings.map(nesting => (nesting.level, nesting.parent))
  if graph.dependency_order(dimension.levels, edges) is :cycle(levels) {
    fail :circular_levels(levels)
  }
}

fn parents(dimension: Dimension, level: Str) -> List<Text> {
  claim every parent: Text { result.has(parent) == is_parent(dimension, level, parent) }

  dimension.nestings.filter(nesting => nesting.level == level).map(nesting => nesting.parent)
}

pub fn Levels.has_dimension(self, name: Str) -> Bool { @dimensions.has(name) }

pub fn Levels.has(self, level: Str) -> Bool { @by_name.has(level) }

pub fn Levels.check(self, level: Str) fails Invalid {
  if not @has(level) { fail :unknown_level(level) }
}

pub fn Levels.dimension_of(self, level: Str) -> Text {
  require @has(level)

  @by_name[level].dimension
}

// Whether each member of `fine` lies in one member of `coarse`. A level nests in itself.
pub fn Levels.nests_in(self, fine: Str, coarse: Str) -> Bool {
  @by_name.get(fine) is some(level) and level.enclosing.has(coarse)
}

pub spec fn Levels.is_in(self, level: Text, dimension: Text) -> Bool {
  @by_name.get(level) is some(known) and known.dimension == dimension
}

// The levels are the declared ones. Each is in its own dimension, and nests in just those levels
// that a chain of nestings leads to.
pub spec fn Levels.match_nestings(self, dimensions: [Dimension]) -> Bool {
  (every dimension in dimensions {
    every name in dimension.levels { @match_level(dimension, name) }
  })
    and every name, _ in @by_name {
      any dimension in dimensions { dimension.levels.has(name) }
    }
}

spec fn Levels.match_level(self, dimension: Dimension, name: Text) -> Bool {
  @is_in(name, dimension.name)
    and every coarse: Text { @nests_in(name, coarse) == leads_to(dimension, name, coarse) }
}

spec data Chain { length: Int }

spec fn leads_to(dimension: Dimension, fine: Text, coarse: Text) -> Bool {
  any chain: Chain { leads_by(dimension, fine, coarse, chain.length) }
}

spec fn leads_by(dimension: Dimension, fine: Text, coarse: Text, length: Int) -> Bool {
  decreases max(length, 0)

  if length <= 0 { return fine == coarse }
  any it in dimension.nestings {
    it.parent == coarse and leads_by(dimension, fine, it.level, length - 1)
  }
}
