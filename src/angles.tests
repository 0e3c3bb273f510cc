fn radians(angle: Int) -> F64 { (F64(angle) / 100.0).to_radians() }

// How far the aimed ray passes from the point, in millimetres, by floating point.
fn miss(east: Offset, north: Offset, down: Offset) -> F64 {
  found = aim(east, north, down)
  (x, y, z) = (F64(east), F64(north), F64(down))
  (bearing, tilt) = (radians(found.bearing), radians(found.tilt))
  length = (x * x + y * y + z * z).sqrt()
  (length * tilt.sin() * bearing.cos() - x)
    .hypot(length * tilt.sin() * bearing.sin() - y)
    .hypot(length * tilt.cos() - z)
}

// Within a hundredth of a degree, or a fifth of a millimetre for a point that's very near.
fn is_on_target(east: Offset, north: Offset, down: Offset) -> Bool {
  length = F64(east).hypot(F64(north)).hypot(F64(down))
  miss(east, north, down) <= max(length * radians(1), 0.2)
}

test "angles worked by hand" {
  expect aim(5000, 0, 5000) == Aim { bearing: 0, tilt: 4500 }
  expect aim(0, -5000, 0) == Aim { bearing: -9000, tilt: 9000 }
  expect aim(-3000, 4000, -5000) == Aim { bearing: 12687, tilt: 13500 }
  expect aim(0, 0, 8000).tilt == 0
}

test "an aim points at its target" (east: Offset, north: Offset, down: Offset) {
  expect is_on_target(east, north, down)
}

test "nothing overflows at the longest offsets, or is lost at the shortest" {
  offsets: List<Offset> = [-max_offset, -7000, -1, 0, 1, 7000, max_offset]
  for east in offsets {
    for north in offsets {
      for down in offsets { expect is_on_target(east, north, down) }
    }
  }
}

test "a batch gives the same answers as single aims" (
  east: [Offset; batch_size],
  north: [Offset; batch_size],
  down: Offset,
) {
  aims = aim_batch(east, north, [down; batch_size])
  for k in 0..batch_size { expect aims.at(k) == aim(east[k], north[k], down) }
}

test "every sine is within four millionths, and half a turn negates it" {
  for angle in -full_turn..=full_turn {
    expect (F64(sine(angle)) / F64(unit) - radians(angle).sin()).abs() < 0.000004
    expect sine(angle + half_turn) == -sine(angle) and sine(-angle) == -sine(angle)
  }

  expect cosine(60 * degree) == sine(30 * degree)
}

test "a batch gives the same sines, for every pan and facing" {
  for first in -3 * full_turn..=3 * full_turn + quarter_turn by batch_size {
    var angles: Row = [0; batch_size]
    for k in 0..batch_size { angles[k] = i32(k) }
    for k, found in sine_batch(angles, i32(first)) { expect found == sine(first + k) }
  }
}
