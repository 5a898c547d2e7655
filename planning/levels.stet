// The levels of every dimension but time, and how they nest.

import graph
import ./invalid { Invalid }

// The name of the one dimension that is built in.
pub const time_dimension = "time"

// Something that totals are broken down by, such as place. No two levels may have the same name,
// even in different dimensions. Two levels nest only if a chain of nestings says so.
pub data Dimension { name: Text, levels: List<Text>, nestings: List<Nesting> = [] }

// Says that each member of `level` lies in exactly one member of `parent`. The groups are
// optional. They let a filter on one level be compared with a filter on another.
pub data Nesting { level: Text, parent: Text, groups: List<Group> = [] }

// A member of the parent level, and ALL of the members that make it up. If one is left out, a
// summary that lacks it will be taken to cover the whole group.
pub data Group { name: Text, members: List<Text> }

// `enclosing` has the level itself and every level that it nests in.
type Level { dimension: Text, enclosing: Set<Text> }

pub type Levels { dimensions: Set<Text>, by_name: Map<Text, Level> }

pub fn Levels.new(dimensions: [Dimension]) -> Levels fails Invalid {
  var levels = Levels { dimensions: Set(), by_name: Map() }
  levels.dimensions.add(time_dimension)
  for dimension in dimensions { levels.add(dimension) }
  levels
}

fn Levels.add(edit self, dimension: Dimension) fails Invalid {
  if @dimensions.has(dimension.name) { fail :duplicate_dimension(dimension.name) }
  @dimensions.add(dimension.name)
  check_nestings(dimension)

  for name in dimension.levels {
    if @by_name.has(name) { fail :duplicate_level(name) }
    enclosing = graph.reachable([name], level => parents(dimension, level))
    @by_name[name] = Level { dimension: dimension.name, enclosing }
  }
}

fn check_nestings(dimension: Dimension) fails Invalid {
  for nesting in dimension.nestings {
    for level in [nesting.level, nesting.parent] {
      if not dimension.levels.has(level) { fail :foreign_level(level, dimension.name) }
    }
  }

  edges = dimension.nestings.map(nesting => (nesting.level, nesting.parent))
  if graph.dependency_order(dimension.levels, edges) is :cycle(levels) {
    fail :circular_levels(levels)
  }
}

fn parents(dimension: Dimension, level: Str) -> List<Text> {
  dimension.nestings.filter(nesting => nesting.level == level).map(nesting => nesting.parent)
}

pub fn Levels.has_dimension(self, name: Str) -> Bool { @dimensions.has(name) }

pub fn Levels.has(self, level: Str) -> Bool { @by_name.has(level) }

pub fn Levels.check(self, level: Str) fails Invalid {
  if not @has(level) { fail :unknown_level(level) }
}

pub fn Levels.dimension_of(self, level: Str) -> Text {
  require @has(level)

  @by_name[level].dimension
}

// Whether each member of `fine` lies in one member of `coarse`. A level nests in itself.
pub fn Levels.nests_in(self, fine: Str, coarse: Str) -> Bool {
  @by_name.get(fine) is some(level) and level.enclosing.has(coarse)
}

pub spec fn Levels.is_in(self, level: Text, dimension: Text) -> Bool {
  @by_name.get(level) is some(known) and known.dimension == dimension
}
