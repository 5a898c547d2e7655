// Mistakes in how a catalog or a request is written.

pub type Invalid =
  | duplicate_dimension(Text)
  | duplicate_level(Text)
  | unknown_level(Text)
  | foreign_level(level: Text, dimension: Text)
  | circular_levels(List<Text>)
  | empty_group(Text)
  | two_parents(member: Text, first: Text, second: Text)
  | duplicate_group(Text)
  | incomplete_group(name: Text, missing: Text)
  | no_place(member: Text, group: Text, level: Text)
  | duplicate_measure(Text)
  | balance_along_time(measure: Text)
  | duplicate_summary(Text)
  | unknown_dimension(Text)
  | unknown_measure(Text)
  | empty_filter(level: Text)
  | empty_batch
  | no_measures

pub Invalid is Shown {
  fn text(self) -> Text {
    match self {
      :duplicate_dimension(name) => "there is already a dimension named {name}"
      :duplicate_level(name) => "there is already a level named {name}"
      :unknown_level(name) => "there is no level named {name}"
      :foreign_level(level, dimension) => "{level} isn't a level of {dimension}"
      :circular_levels(levels) => "these levels nest in a circle: {levels.join(", ")}"
      :empty_group(name) => "the group {name} has no members"
      :two_parents(member, first, second) => "{member} can't be in both {first} and {second}"
      :duplicate_group(name) => "the members of {name} are listed twice for one level"
      :incomplete_group(name, missing) => "{missing} lies in {name}, but isn't among its members"
      :no_place(member, group, level) =>
        "{member} lies in {group}, but can't be in any {level} that {group} lists"
      :duplicate_measure(name) => "there is already a measure named {name}"
      :balance_along_time(name) => "{name} is a balance, so it can't be combined along time"
      :duplicate_summary(name) => "there is already a summary named {name}"
      :unknown_dimension(name) => "there is no dimension named {name}"
      :unknown_measure(name) => "there is no measure named {name}"
      :empty_filter(level) => "the filter on {level} has no members"
      :empty_batch => "a batch must have at least one day"
      :no_measures => "a request must have at least one measure"
    }
  }
}
