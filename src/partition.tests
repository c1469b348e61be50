test "it finds each number's place" {
  expect Partition.of(3, [[2, 0], [], [1]])?.places
    == [Place { part: 0, index: 1 }, Place { part: 2, index: 0 }, Place { part: 0, index: 0 }]
}

test "a number that's missing, repeated or too large is rejected" {
  expect Partition.of(3, [[2], [1]]) is none
  expect Partition.of(3, [[2, 0], [1, 0]]) is none
  expect Partition.of(3, [[2, 0, 2], [1]]) is none
  expect Partition.of(3, [[2, 0], [1, 3]]) is none
}
