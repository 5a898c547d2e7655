// Mistakes in how a catalog or a request is written.

pub type Invalid =
  | duplicate_dimension(Text)
  | duplicate_level(Text)
  | unknown_level(Text)
  | foreign_level(level: Text, dimension: Text)
  | circular_levels(List<Text>)

pub Invalid is Shown {
  fn text(self) -> Text {
    match self {
      :duplicate_dimension(name) => "there is already a dimension named {name}"
      :duplicate_level(name) => "there is already a level named {name}"
      :unknown_level(name) => "there is no level named {name}"
      :foreign_level(level, dimension) => "{level} isn't a level of {dimension}"
      :circular_levels(levels) => "these levels nest in a circle: {levels.join(", ")}"
    }
  }
}
