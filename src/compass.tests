test "going clockwise passes north" {
  (from, to, angle) = each(
    (Bearing(10), Bearing(70), Bearing(60)),
    (350, 10, 20),
    (70, 10, 300),
    (300, 0, 60),
    (5, 5, 0),
  )
  expect clockwise(from, to) == angle and clockwise_from(from, angle) == to
}

test "a ring goes on past either end" {
  expect [-1, 0, 2, 3, 4].map(index => item_around([7, 8, 9], index)) == [9, 7, 9, 7, 8]
}
