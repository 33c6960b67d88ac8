test "a channel can only be followed the way that it runs" {
  links = [Link { from: 1, to: 2 }, Link { from: 2, to: 1 }, Link { from: 0, to: 1 }]
  expect reached_from(0, 3, links) == [true, true, true]
  expect reached_from(1, 3, links) == [false, true, true]
}

test "an island with no channels reaches only itself" {
  expect reached_from(1, 2, []) == [false, true]
}
