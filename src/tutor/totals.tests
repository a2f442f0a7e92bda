import ./grading { finished }

test "what an attempt earns is rounded to a hundredth of a mark, with halves going up" {
  // Two thirds of 4 is 2.67, which is 44.5% of 6. Without that rounding, it would be 44.4%.
  expect total_of([finished(2, 3), finished(0, 2)], [4, 2]) == 45

  // An eighth of 5 is 0.625, and 0.63 is 10.5% of 6, where 0.62 would be 10.3%.
  expect total_of([finished(1, 8), finished(0, 1)], [5, 1]) == 11
}
