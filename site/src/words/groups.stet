// Splits a list between each two neighbors that don't belong together. No group is empty.
pub fn groups_of<T: Any>(items: [T], belong_together: fn(T, T) -> Bool) -> List<[T]> {
  var groups = List<[T]>(), first = 0
  for at, item in items {
    if at + 1 < items.size and belong_together(item, items[at + 1]) { continue }
    groups.push(items[first..=at])
    first = at + 1
  }

  groups
}

test "each item is in one group, with the neighbors that it belongs with" {
  numbers = [1, 2, 3, 5, 7, 8]
  expect groups_of(numbers, (one, next) => next == one + 1).map(it => it.list())
    == [[1, 2, 3], [5], [7, 8]]
  expect groups_of(numbers[..0], (_, _) => true).is_empty()
}
