// Exact arithmetic on whole numbers, and rounding to pattern repeats.

pub type Operator =
  | add
  | subtract
  | multiply
  | divide
  | remainder
  | min
  | max
  | round_down
  | round_up
  | round_nearest
  | equal
  | unequal
  | less
  | at_most
  | greater
  | at_least

pub table MathError | message: Str {
  too_large         | "a result doesn't fit in 64 bits"
  division_by_zero  | "it divides by zero"
  bad_repeat        | "a pattern repeat has to be at least 1"
}

// A comparison gives 1 if it holds, and 0 if it doesn't.
pub fn apply(operator: Operator, a: Int, b: Int) -> Int {
  claim never panics
  claim if operator is :add {
    if fits(a + b) { succeeds and result == a + b } else { fails }
  }

  claim if operator is :subtract {
    if fits(a - b) { succeeds and result == a - b } else { fails }
  }

  claim if operator is :multiply {
    if fits(a * b) { succeeds and result == a * b } else { fails }
  }

  match operator {
    :add => a.checked_add(b) else fail MathError.too_large
    :subtract => a.checked_sub(b) else fail MathError.too_large
    :multiply => a.checked_mul(b) else fail MathError.too_large
    :divide | :remainder if b == 0 => fail MathError.division_by_zero
    :divide if b == -1 and a == Int.min_value() => fail MathError.too_large
    :divide => a.floor_div(b)
    :remainder => a.floor_mod(b)
    :min => min(a, b)
    :max => max(a, b)
    :round_down => round_down(a, b)
    :round_up => round_up(a, b)
    :round_nearest => round_nearest(a, b)
    :equal => Int(a == b)
    :unequal => Int(a != b)
    :less => Int(a < b)
    :at_most => Int(a <= b)
    :greater => Int(a > b)
    :at_least => Int(a >= b)
  }
}

spec fn fits(number: Int) -> Bool { Int.min_value() <= number <= Int.max_value() }

// A count can be rounded unless it's within one repeat of what 64 bits hold.
spec fn can_round(count: Int, repeat: Int) -> Bool {
  repeat > 0 and fits(count - repeat) and fits(count + repeat)
}

fn round_down(count: Int, repeat: Int) -> Int {
  claim if succeeds {
    repeat > 0 and result % repeat == 0 and count - repeat < result <= count
  }

  claim if can_round(count, repeat) { succeeds }

  count.checked_sub(left_over(count, repeat)) else fail MathError.too_large
}

fn round_up(count: Int, repeat: Int) -> Int {
  claim if succeeds {
    repeat > 0 and result % repeat == 0 and count <= result < count + repeat
  }

  claim if can_round(count, repeat) { succeeds }

  extra = left_over(count, repeat)
  if extra == 0 {
    count
  } else {
    count.checked_add(repeat - extra) else fail MathError.too_large
  }
}

// A tie goes up, since a sweater that's a little loose can still be worn.
fn round_nearest(count: Int, repeat: Int) -> Int {
  claim if succeeds {
    repeat > 0 and result % repeat == 0 and -repeat < 2 * (result - count) <= repeat
  }

  claim if can_round(count, repeat) { succeeds }

  extra = left_over(count, repeat)
  if extra < repeat - extra { round_down(count, repeat) } else { round_up(count, repeat) }
}

// The stitches that are left after the last whole repeat.
fn left_over(count: Int, repeat: Int) -> Int {
  if repeat < 1 { fail MathError.bad_repeat }
  count.floor_mod(repeat)
}
