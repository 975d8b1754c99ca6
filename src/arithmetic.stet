// Exact arithmetic on whole numbers, and rounding to pattern repeats.

pub type Operator =
  | add
  | subtract
  | multiply
  | divide
  | remainder
  | min
  | max
  | round_down
  | round_up
  | round_nearest
  | equal
  | unequal
  | less
  | at_most
  | greater
  | at_least

pub table MathError | message: Str {
  too_large         | "a result doesn't fit in 64 bits"
  division_by_zero  | "it divides by zero"
  bad_repeat        | "a pattern repeat has to be at least 1"
}

// A comparison gives 1 if it holds, and 0 if it doesn't.
pub fn apply(operator: Operator, a: Int, b: Int) -> Int {
  claim never panics

  // It gives the right answer, and only fails if 64 bits hold none.
  claim if succeeds { is_answer(operator, a, b, result) }
  claim if fails {
    every number: Int { not (fits(number) and is_answer(operator, a, b, number)) }
  }

  match operator {
    :add => a.checked_add(b) else fail MathError.too_large
    :subtract => a.checked_sub(b) else fail MathError.too_large
    :multiply => a.checked_mul(b) else fail MathError.too_large
    :divide | :remainder if b == 0 => fail MathError.division_by_zero
    :divide if b == -1 and a == Int.min_value() => fail MathError.too_large
    :divide => a.floor_div(b)
    :remainder => a.floor_mod(b)
    :min => min(a, b)
    :max => max(a, b)
    :round_down => round_down(a, b)
    :round_up => round_up(a, b)
    :round_nearest => round_nearest(a, b)
    :equal => Int(a == b)
    :unequal => Int(a != b)
    :less => Int(a < b)
    :at_most => Int(a <= b)
    :greater => Int(a > b)
    :at_least => Int(a >= b)
  }
}

// What each operator means, in numbers that have no limit.
spec fn is_answer(operator: Operator, a: Int, b: Int, number: Int) -> Bool {
  match operator {
    :add => number == a + b
    :subtract => number == a - b
    :multiply => number == a * b
    :divide => can_remain(a - number * b, b)
    :remainder => can_remain(number, b) and (a - number) % b == 0
    :min => number == if a < b { a } else { b }
    :max => number == if a < b { b } else { a }
    :round_down => is_whole_repeats(number, b) and a - b < number <= a
    :round_up => is_whole_repeats(number, b) and a <= number < a + b
    :round_nearest => is_whole_repeats(number, b) and -b < 2 * (number - a) <= b
    :equal => number == Int(a == b)
    :unequal => number == Int(a != b)
    :less => number == Int(a < b)
    :at_most => number == Int(a <= b)
    :greater => number == Int(a > b)
    :at_least => number == Int(a >= b)
  }
}

// A division that rounds down leaves less than one divisor, with the divisor's sign.
spec fn can_remain(rest: Int, divisor: Int) -> Bool { 0 <= rest < divisor or divisor < rest <= 0 }

spec fn is_whole_repeats(count: Int, repeat: Int) -> Bool { repeat > 0 and count % repeat == 0 }

spec fn fits(number: Int) -> Bool { Int.min_value() <= number <= Int.max_value() }

fn round_down(count: Int, repeat: Int) -> Int {
  count.checked_sub(left_over(count, repeat)) else fail MathError.too_large
}

fn round_up(count: Int, repeat: Int) -> Int {
  extra = left_over(count, repeat)
  if extra == 0 {
    count
  } else {
    count.checked_add(repeat - extra) else fail MathError.too_large
  }
}

// A tie goes up, since a sweater that's a little loose can still be worn.
fn round_nearest(count: Int, repeat: Int) -> Int {
  extra = left_over(count, repeat)
  if extra < repeat - extra { round_down(count, repeat) } else { round_up(count, repeat) }
}

// The stitches that are left after the last whole repeat.
fn left_over(count: Int, repeat: Int) -> Int {
  if repeat < 1 { fail MathError.bad_repeat }
  count.floor_mod(repeat)
}
