const largest = Int.max_value()
const smallest = Int.min_value()

test "rounding picks the same multiple as a search does" {
  for repeat in 1..=7 {
    multiples = List.filled_by(61, i => (i - 30) * repeat)
    for count in -20..=20 {
      expect apply(:round_down, count, repeat) == multiples.filter(m => m <= count).max()
      expect apply(:round_up, count, repeat) == multiples.filter(m => m >= count).min()
      expect apply(:round_nearest, count, repeat) == multiples.min_by(m => ((m - count).abs(), -m))
    }
  }
}

test "a repeat below 1 is refused" {
  operator: Operator = each(:round_down, :round_up, :round_nearest)
  expect apply(operator, 10, each(0, -4)) fails :bad_repeat
}

test "division rounds down, and the remainder makes up the rest" {
  expect apply(:divide, 7, 2) == 3 and apply(:remainder, 7, 2) == 1
  expect apply(:divide, -7, 2) == -4 and apply(:remainder, -7, 2) == 1
  expect apply(:divide, 7, -2) == -4 and apply(:remainder, 7, -2) == -1
  expect apply(each(Operator.divide, Operator.remainder), 7, 0) fails :division_by_zero
}

test "nothing wraps at the ends of the range" {
  expect apply(:add, largest, 1) fails :too_large
  expect apply(:subtract, 0, smallest) fails :too_large
  expect apply(:multiply, largest, 2) fails :too_large
  expect apply(:divide, smallest, -1) fails :too_large
  expect apply(:remainder, smallest, -1) == 0
  expect apply(:round_up, largest, 2) fails :too_large
  expect apply(:round_down, smallest, 3) fails :too_large
  expect apply(:round_nearest, largest, 3) == largest - 1
}
