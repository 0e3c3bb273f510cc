// Bounds how far the table's unit vector moves as it turns. The build tries each hundredth of a
// degree, and the lemmas add those up.
part of angles

// Rounding can leave the vector a little longer than `unit`.
pub const longest_unit = unit + 4

spec fn is_smooth_at(angle: Int) -> Bool {
  opaque

  (x, y) = (cosine_of(angle), sine_of(angle))
  (across, up) = (cosine_of(angle + 1) - x, sine_of(angle + 1) - y)
  x * x + y * y <= longest_unit * longest_unit and across * across + up * up <= steepest * steepest
}

// How many angles from 0 on have been tried and found smooth.
type Tried { count: Int }
  claim every angle in 0..@count { is_smooth_at(angle) }

fn try_table() -> Tried {
  for angle in 0..full_turn {
    invariant every done in 0..angle { is_smooth_at(done) }

    (x, y) = (Int(cosine(angle)), Int(sine(angle)))
    (across, up) = (Int(cosine(angle + 1)) - x, Int(sine(angle + 1)) - y)
    if x * x + y * y > longest_unit * longest_unit
        or across * across + up * up > steepest * steepest {
      return Tried { count: angle }
    }
  }

  Tried { count: full_turn }
}

const tried: Tried = try_table()

proof fn repeats(angle: Int, other: Int) {
  require angle.floor_mod(full_turn) == other.floor_mod(full_turn)
  claim sine_of(angle) == sine_of(other)
}

proof fn is_smooth(angle: Int) {
  claim is_smooth_at(angle)

  prove tried.count == full_turn

  in_turn = angle.floor_mod(full_turn)
  prove is_smooth_at(in_turn)

  // The four sines are those of the same angle in the first turn.
  repeats(angle, in_turn)
  repeats(angle + 1, in_turn + 1)
  repeats(angle + quarter_turn, in_turn + quarter_turn)
  repeats(angle + 1 + quarter_turn, in_turn + 1 + quarter_turn)
}

proof fn square_is_positive(n: Int) { claim n * n >= 0 }

// A dot product is at most the product of the lengths, which are given as squares.
proof fn dot_is_bounded(u: Int, v: Int, x: Int, y: Int, one: Int, other: Int) {
  require u * u + v * v <= one, x * x + y * y <= other
  claim (u * x + v * y) * (u * x + v * y) <= one * other

  square_is_positive(u * y - v * x)
}

proof fn root_is_bounded(n: Int, most: Int) {
  require most >= 0, n * n <= most * most
  claim -most <= n <= most
}

// The dot product of (u, v) and the unit vector at this angle.
pub spec fn along(u: Int, v: Int, angle: Int) -> Int { u * cosine_of(angle) + v * sine_of(angle) }

pub proof fn along_is_bounded(u: Int, v: Int, angle: Int) {
  claim along(u, v, angle) * along(u, v, angle) <= (u * u + v * v) * longest_unit * longest_unit

  is_smooth(angle)
  dot_is_bounded(u, v, cosine_of(angle), sine_of(angle), u * u + v * v, longest_unit * longest_unit)
}

proof fn along_takes_a_step(u: Int, v: Int, length: Int, angle: Int) {
  require length >= 0, u * u + v * v <= length * length
  claim (along(u, v, angle + 1) - along(u, v, angle)).abs() <= steepest * length

  is_smooth(angle)
  (across, up) = (cosine_of(angle + 1) - cosine_of(angle), sine_of(angle + 1) - sine_of(angle))
  dot_is_bounded(u, v, across, up, length * length, steepest * steepest)
  root_is_bounded(u * across + v * up, steepest * length)
}

pub proof fn along_changes_slowly(u: Int, v: Int, length: Int, from: Int, to: Int) {
  require length >= 0, u * u + v * v <= length * length
  claim (along(u, v, to) - along(u, v, from)).abs() <= steepest * length * (to - from).abs()
  decreases (to - from).abs()

  if from < to {
    along_changes_slowly(u, v, length, from, to - 1)
    along_takes_a_step(u, v, length, to - 1)
  } else if from > to {
    along_changes_slowly(u, v, length, from, to + 1)
    along_takes_a_step(u, v, length, to)
  }
}
