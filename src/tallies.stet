// Counts how often each value occurs in a list.

pub fn tally<T: Key + Copy>(values: [T]) -> Map<T, Int> {
  claim every value: T {
    (result.get(value) else 0) == values.count(each => each == value)
  }

  claim result.values().sum() == values.size
  claim every _, count in result { count > 0 }

  var counts = Map<T, Int>()
  for value in values { counts.increment(value) }
  counts
}
