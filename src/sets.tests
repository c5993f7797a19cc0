test "with no codes, or only narrow ones, nothing is merged" {
  expect group(0, []) == []
  expect group(3, []) == [0, 1, 2]
  expect group(3, [[2], [0], [2]]) == [0, 1, 2]
}

test "codes that overlap merge in a chain, in whatever order they come" {
  expect group(5, [[0, 1], [3, 4], [1, 3]]) == [0, 0, 2, 0, 0]
  expect group(5, [[3, 1], [4, 3], [1, 0]]) == [0, 0, 2, 0, 0]
}

test "codes that don't overlap stay apart" { expect group(4, [[0, 2], [1, 3]]) == [0, 1, 0, 1] }
