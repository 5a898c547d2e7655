// A helper for lists, which planning and the catalog's groups both need.

// Keeps the first of each item. The items are moved and not copied, since a filter may be large.
pub fn without_repeats<T: Key>(take items: List<T>) -> List<T> {
  claim result.all_distinct(item => item)
  claim every item in result { (old items).has(item) }
  claim every item in old items { result.has(item) }

  var seen = Set<T>()
  for item in take items { seen.put(item) }
  seen.into_list()
}
