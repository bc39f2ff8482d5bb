// A running sum that carries its rounding forward (Kahan's method). A circle can have a great many
// neighbors, and a boundary a great many corners, and a plain sum of their angles would drift.

pub type Total { pub readonly value: F64 = 0.0, surplus: F64 = 0.0 }

pub fn Total.new() -> Total { Total {} }

pub fn Total.add(edit self, term: F64) {
  owed = term - @surplus
  next = @value + owed
  @surplus = (next - @value) - owed
  @value = next
}

test "many small terms don't drift" {
  var total = Total()
  for _ in 0..100_000 { total.add(0.1) }
  expect total.value == 10_000.0
}
