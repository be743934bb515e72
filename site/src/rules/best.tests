import ./watch { finished_with }

test "a first finished watch is a new best even at 0, and after that it takes more points" {
  var best = Best()
  expect not best.record(Watch()) and best.score is none
  expect [0, 0, 40, 40, 39, 41].map(score => best.record(finished_with(score)))
    == [true, false, true, false, false, true]
  expect best.score == 41
}
