// Integer trigonometry by shift-and-add rotations (CORDIC), so that a plan is the same to the last
// bit on every machine. Angles are in hundredths of a degree, and lengths are in millimetres.
part proofs/angles

import masks
import cpu/simd

pub const degree = 100
pub const quarter_turn = 90 * degree
pub const half_turn = 180 * degree
pub const full_turn = 360 * degree

// The sine of a quarter turn, and the length of a unit vector.
pub const unit = 1 << 20

// The longest offset along an axis that fits the 32-bit rotations.
pub const max_offset = 2_000_000

pub type Offset = i32 where -max_offset <= it <= max_offset

// A direction from a lamp. The bearing is anticlockwise from east, and the tilt is up from straight
// down. Straight down has no bearing, so there it means nothing.
pub data Aim { bearing: i32, tilt: i32 }

const rotations = 20

// The rotations keep this many extra bits of each angle and length, to absorb their rounding.
const angle_bits = 12
const length_bits = 8

// Rotation i turns by atan(2^-i).
const arctangents: [i32; rotations] = [
  18432000, 10881045, 5749245, 2918407, 1464867, 733147, 366663, 183343, 91673, 45837, 22918, 11459,
  5730, 2865, 1432, 716, 358, 179, 90, 45,
]

// An angle starts as if every rotation went one way, and is corrected for those that don't.
const all_arctangents = i32(arctangents.sum())

// Each rotation also stretches the vector, by 1.64676 in all. This multiplies by 0.607253.
inline fn without_gain(n: i32) -> i32 {
  (n >> 1) +% (n >> 3) -% (n >> 6) -% (n >> 9) -% (n >> 12) +% (n >> 14) +% (n >> 16) -% (n >> 20)
}

// The functions that rotate use wrapping operators, since an overflow guard would stop them from
// being vectorized. Nothing wraps: the longest vector is 2e6 * sqrt(3) * 2^8 * 1.647, or 1.5e9.

// Negates n if the mask is all ones, and leaves it if the mask is zero.
inline fn negated_if(mask: i32, n: i32) -> i32 { (n ^ mask) -% mask }

pub inline fn magnitude(n: Change) -> Change {
  if n < 0 { -n } else { n }
}

// Rotates each lane's vector onto the positive x axis. That leaves its stretched length in x, and
// its angle, from -180 to 180 degrees, in `angle`.
inline fn to_polar<n>(edit x: [i32; n], edit y: [i32; n], edit angle: [i32; n]) {
  half = i32(half_turn << angle_bits)
  for k in 0..n {
    is_left = x[k] >> 31
    angle[k] = (is_left & negated_if(y[k] >> 31, half)) +% all_arctangents
    x[k] = negated_if(is_left, x[k])
    y[k] = negated_if(is_left, y[k])
  }

  for i in 0..rotations {
    for k in 0..n {
      (x_step, y_step, is_below) = (y[k] >> i, x[k] >> i, y[k] < 0)
      x[k] = x[k] +% (if x_step < 0 { 0 -% x_step } else { x_step })
      y[k] = if is_below { y[k] +% y_step } else { y[k] -% y_step }
      angle[k] = if is_below { angle[k] -% 2 *% arctangents[i] } else { angle[k] }
    }
  }
}

inline fn rounded(angle: i32) -> i32 { (angle +% (1 << (angle_bits - 1))) >> angle_bits }

// These ranges hold any angle or clearance, and let a few be added with no overflow guard.
pub type Lane = i32 where -(1 << 22) <= it <= 1 << 22
pub type Change = i32 where -(1 << 23) <= it <= 1 << 23

pub data Aims<n> { bearing: [Lane; n], tilt: [Lane; n] }

pub inline fn Aims.at<n>(self, lane: Int) -> Aim {
  Aim { bearing: @bearing[lane], tilt: @tilt[lane] }
}

// Does the same as `aim`, for many points side by side.
pub inline fn aim_batch<n>(east: [Offset; n], north: [Offset; n], down: [Offset; n]) -> Aims<n> {
  var x = [i32(0); n], y = [i32(0); n], bearing = [i32(0); n], tilt = [i32(0); n]
  for k in 0..n {
    x[k] = i32(east[k]) <<% length_bits
    y[k] = i32(north[k]) <<% length_bits
  }

  to_polar(edit x, edit y, edit bearing)
  for k in 0..n {
    y[k] = without_gain(x[k])
    x[k] = i32(down[k]) <<% length_bits
  }

  to_polar(edit x, edit y, edit tilt)
  var aims = Aims { bearing: [0; n], tilt: [0; n] }
  for k in 0..n {
    (aims.bearing[k], aims.tilt[k]) = (rounded(bearing[k]), rounded(tilt[k]))
  }

  aims
}

// Returns the direction of a point that's at these offsets from a lamp.
pub fn aim(east: Offset, north: Offset, down: Offset) -> Aim {
  aim_batch([east], [north], [down]).at(0)
}

// A batch is this many ticks in a row, one in each lane. The first is the last of the batch before,
// so that every move from one tick to the next is inside a batch.
pub const batch_size = 32
pub const batch_moves = batch_size - 1

pub type Row = [Lane; batch_size]

// Visits the lanes whose bits are set, in order.
pub inline fn each_lane(mask: u64, visit: fn(Int)) {
  var left = mask
  while left != 0 {
    invariant every k in 0..64 {
      if has_bit(left, k) { has_bit(mask, k) }
    }

    visit(masks.first_set_bit(left))
    left = masks.clear_first_set_bit(left)
  }
}

// How much each lane has changed since the one before.
pub inline fn changes(row: Row) -> [Change; batch_size] {
  claim result[0] == 0 and every k in 1..batch_size { result[k] == row[k] - row[k - 1] }

  var before: Row = [0; batch_size], changed: [Change; batch_size] = [0; batch_size]
  for k in 0..batch_size { before[k] = row[max(k - 1, 0)] }
  for k in 0..batch_size { changed[k] = row[k] - before[k] }
  changed
}

// Rotates a unit vector up from the x axis, and returns its height.
fn sine_by_rotation(angle: Int) -> i32 {
  var x = without_gain(unit << length_bits), y = i32(0), left = i32(angle << angle_bits)
  for i in 0..rotations {
    is_past = left >> 31
    (x, y) = (x - negated_if(is_past, y >> i), y + negated_if(is_past, x >> i))
    left -= negated_if(is_past, arctangents[i])
  }

  (y + (1 << (length_bits - 1))) >> length_bits
}

pub type Sine = i32 where -unit <= it <= unit

// The farthest that the tip of a unit vector moves in a hundredth of a degree. That would be 183.01
// with no rounding.
pub const steepest = 187

// Zero is exact, so that turning any angle by half a turn exactly negates its sine.
const sines: List<Sine> =
  List.filled_by(quarter_turn + 1, angle => if angle == 0 { 0 } else { sine_by_rotation(angle) })

// The table's sine of any angle, for proofs.
pub spec fn sine_of(angle: Int) -> Int {
  opaque

  claim -unit <= result <= unit

  in_turn = angle.floor_mod(full_turn)
  if in_turn <= quarter_turn { return sines[in_turn] }
  if in_turn < half_turn { return sines[half_turn - in_turn] }
  if in_turn <= 3 * quarter_turn {
    -sines[in_turn - half_turn]
  } else {
    -sines[full_turn - in_turn]
  }
}

pub spec fn cosine_of(angle: Int) -> Int { sine_of(angle + quarter_turn) }

pub fn sine(angle: Int) -> Sine {
  claim result == sine_of(angle)

  in_turn = angle.floor_mod(full_turn)
  in_half = in_turn % half_turn
  height = sines[min(in_half, half_turn - in_half)]
  if in_turn < half_turn { height } else { -height }
}

pub fn cosine(angle: Int) -> Sine { sine(angle + quarter_turn) }

// The sine of each lane's angle plus `extra`.
pub inline fn sine_batch(angles: Row, extra: Lane) -> [Sine; batch_size] {
  claim every k in 0..batch_size { result[k] == sine_of(angles[k] + extra) }

  simd.enable_gathers()
  var folded: Row = [0; batch_size], found: [Sine; batch_size] = [0; batch_size]
  for k in 0..batch_size { folded[k] = fold(angles[k] + extra) }
  for k in 0..batch_size { found[k] = sines[Int(folded[k].abs())] }
  for k in 0..batch_size {
    found[k] = if folded[k] < 0 { -found[k] } else { found[k] }
  }

  found
}

// The angle within a quarter turn of 0 that has the same sine.
inline fn fold(angle: Change) -> Lane {
  claim -quarter_turn <= result <= quarter_turn
  claim sine_of(angle) == if result < 0 { -sines[-result] } else { sines[result] }

  from_bottom = i32(u32(angle + (256 * full_turn + quarter_turn)) % full_turn)
  quarter_turn - magnitude(from_bottom - half_turn)
}
