// Helpers for floats side by side. Unlike `min` and `max`, each comparison is one instruction.

pub inline fn floats<n>(value: fn(Int) -> F32) -> [F32; n] {
  var row = [F32(0); n]
  for k in 0..n { row[k] = value(k) }
  row
}

pub inline fn lesser(a: F32, b: F32) -> F32 {
  if a < b { a } else { b }
}

pub inline fn greater(a: F32, b: F32) -> F32 {
  if a > b { a } else { b }
}
