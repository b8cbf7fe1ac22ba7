import random

expect outcome_of(40, 30, 70) == :pulled
expect outcome_of(40, 35, 70) == :i_push
expect outcome_of(35, 40, 70) == :they_push
expect outcome_of(40, 40, 70) == :both_push
expect villages.size == slope_count
expect (place_name(0), place_name(6), place_name(7)) == ("Kamenge", "Kinama", "Bugarama")

test "a road starts gently, ends steeply and keeps its three bends apart" (seed: u32) {
  var rng = random.new(seed)
  grades = lay_road(edit rng).map(slope => slope.grade)
  expect grades[0] == :gentle and grades[6] == :steep
  expect grades.count(grade => grade == :steep) == 3
  for stop in 1..7 { expect grades[stop - 1] != :steep or grades[stop] != :steep }
}

test "limits are in steps of five kilos, and never fall" (seed: u32) {
  var rng = random.new(seed)
  limits = lay_road(edit rng).map(slope => slope.limit)
  expect limits.all(limit => limit % 5 == 0)
  expect limits == limits.sorted()
  expect 65 <= limits[0] <= 75 and 325 <= limits[6] <= 335
}
