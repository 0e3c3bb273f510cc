// How far a lamp's beam is from the protected areas.
//
// A fence is a plane through the lamp that has a whole area on its inner side. A beam that's wholly
// outside any one of an area's fences can't touch that area, so each test is a dot product.
part proofs/darkness

import masks
import ./angles {
  Lane, Row, Sine, batch_size, cosine, each_lane, full_turn, quarter_turn, sine, sine_batch,
  steepest, unit,
}
import ./angles { along, along_changes_slowly, along_is_bounded, cosine_of, longest_unit, sine_of }
import ./poses { Pose }
import ./show { Angle, Area, Lamp, Point, Show }

data Vector { x: Int, y: Int, z: Int }

fn Vector.dot(self, other: Vector) -> Int { @x * other.x + @y * other.y + @z * other.z }

fn Vector.cross(self, other: Vector) -> Vector {
  Vector {
    x: @y * other.z - @z * other.y,
    y: @z * other.x - @x * other.z,
    z: @x * other.y - @y * other.x,
  }
}

fn Vector.negated(self) -> Vector { Vector { x: -@x, y: -@y, z: -@z } }

fn Vector.longest_side(self) -> Int { max(@x.abs(), max(@y.abs(), @z.abs())) }

fn sum(vectors: [Vector]) -> Vector {
  Vector { x: vectors.sum(v => v.x), y: vectors.sum(v => v.y), z: vectors.sum(v => v.z) }
}

// A fence is kept as its outward normal, with a length of 2^30.
const normal_bits = 30

fn Vector.normalized(self) -> Vector? {
  if @longest_side() == 0 { return none }
  excess = u64(@longest_side()).bit_width() - normal_bits
  scaled = if excess > 0 {
    Vector { x: @x >> excess, y: @y >> excess, z: @z >> excess }
  } else {
    Vector { x: @x << -excess, y: @y << -excess, z: @z << -excess }
  }

  length = scaled.dot(scaled).isqrt()
  Vector {
    x: (scaled.x << normal_bits) / length,
    y: (scaled.y << normal_bits) / length,
    z: (scaled.z << normal_bits) / length,
  }
}

// Returns none unless every corner is on the plane's inner side, which is tested before rounding.
fn fence_for(outward: Vector, corners: [Vector]) -> Vector? {
  if corners.all(corner => outward.dot(corner) <= 0) { outward.normalized() } else { none }
}

// Normals that nearly cancel leave a sum that's mostly their rounding errors.
const shortest_bevel = 1 << (normal_bits - 12)

// The foot and then the top of a post at each place, from the lamp.
fn posts(lamp: Lamp, places: [Point], height: Int) -> List<Vector> {
  var ends = List<Vector>()
  for at in places {
    for z in [0, height] {
      ends.push(Vector { x: at.x - lamp.at.x, y: at.y - lamp.at.y, z: z - lamp.height })
    }
  }

  ends
}

// An area that surrounds the lamp has no fences.
fn fences_around(lamp: Lamp, area: Area) -> List<Vector> {
  var corners = List<Vector>()
  for corner in posts(lamp, area.corners, area.height) { corners.push_unique(corner) }

  // One behind the lamp settles a beam that points well away, so it comes first.
  var fences = List<Vector>()
  if sum(corners.filter_map(corner => corner.normalized())).negated().normalized() is some(back)
      and fence_for(back, corners) is some(fence) {
    fences.push(fence)
  }

  // One on each edge of the area's outline, as the lamp sees it. An edge goes along a post, or to
  // the same end of the next one on either side. Each is tested against every corner that was
  // given.
  ends = posts(lamp, area.outline(), area.height)
  var touching = List.filled(ends.size, List<Vector>())
  for i, from in ends {
    for j in [i ^ 1, (i + 2) % ends.size, (i - 2).floor_mod(ends.size)] {
      fence = fence_for(from.cross(ends[j]), corners) else continue
      fences.push_unique(fence)
      touching[i].push_unique(fence)
      touching[j].push_unique(fence)
    }
  }

  // One across each corner of the outline, or a sharp one would cast a long spike of darkness.
  for meeting in touching {
    bevel = sum(meeting)
    if bevel.longest_side() >= shortest_bevel and bevel.normalized() is some(fence) {
      fences.push_unique(fence)
    }
  }

  fences
}

// A radian in hundredths of a degree, rounded down.
const radian = 5729

// Covers the rounding of the sines and the normals, which comes to less than half of it.
const slack = 1

// Rounding can leave a normal a little longer than 2^30.
const longest_normal = (1 << normal_bits) + 4

type Component = i32 where -longest_normal <= it <= longest_normal

data Fence { x: Component, y: Component, z: Component }
  where Int(x) * Int(x) + Int(y) * Int(y) + Int(z) * Int(z) <= longest_normal * longest_normal

fn Fence.new(normal: Vector) -> Fence {
  Fence { x: i32(normal.x), y: i32(normal.y), z: i32(normal.z) }
}

// Where a beam points, with a length of about `unit`.
data Direction { x: Sine, y: Sine, z: Sine }

// The sine of an angle outside a fence, on the scale of a normal times a direction.
type Margin = Int where -(1 << 56) <= it <= 1 << 56

const least_margin = -(unit << normal_bits)

inline fn Fence.dot(self, direction: Direction) -> Margin {
  Int(@x) * Int(direction.x) + Int(@y) * Int(direction.y) + Int(@z) * Int(direction.z)
}

// A fence with a length of 1, for estimates.
pub data Normal { x: F32, y: F32, z: F32 }

fn Fence.rough(self) -> Normal {
  scale = F32(1 << normal_bits)
  Normal { x: F32(@x) / scale, y: F32(@y) / scale, z: F32(@z) / scale }
}

// The quick bounds drop this many bits from each normal and direction, to fit 32-bit products.
const normal_cut = 16
const direction_cut = 5

type Coarse = i32 where -(1 << 14) - 1 <= it <= 1 << 14

// A fence from each of sixteen areas. Those that have run out get zero, which clears no beam.
data Rank { x: [Coarse; suspect_bits], y: [Coarse; suspect_bits], z: [Coarse; suspect_bits] }

fn rank_of(areas: [List<Fence>], first: Size, index: Size) -> Rank {
  claim is_rank_of(result, areas, first)

  var rank = Rank { x: [0; suspect_bits], y: [0; suspect_bits], z: [0; suspect_bits] }
  for k in 0..suspect_bits {
    fence = areas.get(first + k)?.get(index) else continue
    (rank.x[k], rank.y[k], rank.z[k]) =
      (fence.x >> normal_cut, fence.y >> normal_cut, fence.z >> normal_cut)
  }

  rank
}

fn ranks_of(areas: [List<Fence>], first: Size) -> List<Rank> {
  claim every rank in result { is_rank_of(rank, areas, first) }

  most = areas[first..].first_items(suspect_bits).map(fences => fences.size).max() else 0
  List.filled_by(most, index => rank_of(areas, first, index))
}

// The protected areas, as one lamp sees them.
pub type Darkness {
  areas: List<List<Fence>>,
  pub readonly normals: List<List<Normal>>,
  ranks: List<List<Rank>>,
  pub readonly facing: Angle,
  pub readonly longest_step: Int,  // Of both motors together.
  beam_edge: Sine,                 // Of half the beam.
  far: Margin,                     // A beam that's this far out can't get to an area in one frame.
} where beam_edge >= 0
  claim angle_for(@far, @beam_edge) >= @longest_step
  claim @far >= least_margin
  claim @areas.size <= @ranks.size * suspect_bits < @areas.size + suspect_bits
  claim every group, ranks in @ranks {
    every rank in ranks { is_rank_of(rank, @areas, group * suspect_bits) }
  }

// Whether it was made for a lamp that faces and turns as this one does.
pub fn Darkness.suits(self, lamp: Lamp) -> Bool {
  @facing == lamp.facing and @longest_step == lamp.pan.step + lamp.tilt.step
}

// What a clearance means. These try every fence of every area, and take no shortcut.

spec fn heading(bearing: Int, tilt: Int) -> Direction {
  opaque

  Direction {
    x: i32(sine_of(tilt) * cosine_of(bearing) / unit),
    y: i32(sine_of(tilt) * sine_of(bearing) / unit),
    z: i32(-cosine_of(tilt)),
  }
}

// A beam is as far from an area as it's outside the best of that area's fences.
spec fn outside_of(fences: [Fence], direction: Direction) -> Margin {
  claim result >= least_margin and every fence in fences { fence.dot(direction) <= result }
  claim result == least_margin or any fence in fences { fence.dot(direction) == result }

  last = fences.last() else return least_margin
  max(outside_of(fences[..fences.size - 1], direction), last.dot(direction))
}

// The least of those over the suspects among the first `count` areas, or `far` if that's less.
spec fn Darkness.nearest(self, suspects: Suspects, direction: Direction, count: Int) -> Margin {
  decreases count

  if count <= 0 or count > @areas.size { return @far }
  others = @nearest(suspects, direction, count - 1)
  if is_suspect(suspects, count - 1) {
    min(others, outside_of(@areas[count - 1], direction))
  } else {
    others
  }
}

spec fn angle_for(margin: Int, beam_edge: Int) -> Int {
  ((margin >> normal_bits) - beam_edge) * radian / unit - slack
}

pub spec fn Darkness.clearance_among(self, suspects: Suspects, bearing: Int, tilt: Int) -> Int {
  angle_for(@nearest(suspects, heading(bearing, tilt), @areas.size), @beam_edge)
}

pub spec fn Darkness.clearance_at(self, pose: Pose) -> Int {
  opaque

  @clearance_among(all_suspects, pose.pan + @facing, pose.tilt)
}

// Whether the clearances at the two ends of a move cover all of it.
pub spec fn Darkness.is_clear_move(self, from: Pose, to: Pose) -> Bool {
  @clearance_at(from) > 0
    and @clearance_at(to) > 0
    and distance(from, to) < @clearance_at(from) + @clearance_at(to)
}

pub spec fn distance(from: Pose, to: Pose) -> Int {
  (to.pan - from.pan).abs() + (to.tilt - from.tilt).abs()
}

pub fn Darkness.new(lamp: Lamp, areas: [Area]) -> Darkness {
  claim result.suits(lamp)

  beam_edge = sine(lamp.beam.ceil_div(2))
  longest_step = lamp.pan.step + lamp.tilt.step
  fenced = areas.map(area => fences_around(lamp, area).map(Fence.new))
  Darkness {
    normals: fenced.map(fences => fences.map(fence => fence.rough())),
    ranks: List.filled_by(
      fenced.size.ceil_div(suspect_bits),
      group => ranks_of(fenced, group * suspect_bits),
    ),
    areas: fenced,
    facing: lamp.facing,
    longest_step,
    beam_edge,
    far: (Int(beam_edge) + ((longest_step + slack) * unit).ceil_div(radian)) << normal_bits,
  }
}

pub fn darkness_by_lamp(show: Show) -> List<Darkness> {
  show.lamps.map(lamp => Darkness(lamp, show.areas))
}

inline fn share(outward: Sine, part: Sine) -> Sine { i32(Int(outward) * Int(part) / unit) }

fn Darkness.direction(self, pose: Pose) -> Direction {
  claim result == heading(pose.pan + @facing, pose.tilt)

  bearing = pose.pan + @facing
  outward = sine(pose.tilt)
  Direction {
    x: share(outward, cosine(bearing)),
    y: share(outward, sine(bearing)),
    z: -cosine(pose.tilt),
  }
}

// An angle that the beam can turn by, in any direction, without touching an area. It's never too
// large, since the difference of two sines is at most that of their angles. `area` is the position
// of the nearest one in the show's list, if any is within a frame's turn.
pub data Clearance { angle: Int, area: Size? }

pub fn Darkness.clearance(self, pose: Pose) -> Clearance {
  claim result.angle == @clearance_at(pose)

  direction = @direction(pose)
  var nearest = @far, area: Size? = none
  suspects = @suspects(pose, @angle_of(@far))
  for index, fences in @areas {
    invariant nearest == @nearest(all_suspects, direction, index) and nearest <= @far

    proof all_are_suspects(index)
    if not is_suspect(suspects, index) { continue }
    var outside: Margin = least_margin
    for done, fence in fences {
      invariant outside == outside_of(fences[..done], direction)

      outside = max(outside, fence.dot(direction))
    }

    if outside < nearest { (nearest, area) = (outside, index) }
  }

  Clearance { angle: @angle_of(nearest), area }
}

// The clearance of a beam whose middle is this far outside a fence.
inline fn Darkness.angle_of(self, margin: Margin) -> Lane {
  claim result == angle_for(margin, @beam_edge)

  i32(((margin >> normal_bits) - Int(@beam_edge)) * radian / unit - slack)
}

// The areas that a beam may be near. Bit k stands for areas k, k + 16, k + 32 and so on.
pub type Suspects = u16

pub const suspect_bits = 16
pub const all_suspects: Suspects = 0xFFFF

inline fn is_suspect(suspects: Suspects, area: Size) -> Bool {
  (suspects >> (area % suspect_bits)) & 1 == 1
}

// The most that a margin's sine changes in a hundredth of a degree.
const per_angle = steepest + 1

// Covers the bits that the quick bounds drop, and what a clearance loses to slack and rounding.
const blur = 700

// For each bit of Suspects, a sine that the beam's edge is surely outside its areas by. One that's
// negative says nothing.
inline fn Darkness.bounds(self, pose: Pose) -> [i32; suspect_bits] {
  claim every k in 0..suspect_bits { result[k] < full_turn * per_angle }
  claim every area, fences in @areas {
    bound = Int(result[area % suspect_bits])
    bound < 0 or is_outside_by(fences, heading(pose.pan + @facing, pose.tilt), bound + @beam_edge)
  }

  direction = @direction(pose)
  (x, y, z) =
    (direction.x >> direction_cut, direction.y >> direction_cut, direction.z >> direction_cut)
  var least = [i32.max_value(); suspect_bits]
  for group, ranks in @ranks {
    invariant every area, fences in @areas {
      if area < group * suspect_bits {
        is_coarse_bound(least[area % suspect_bits], fences, direction)
      }
    }

    present = i32(min(@areas.size - group * suspect_bits, suspect_bits))
    var outside = [i32(0); suspect_bits]
    for k in 0..suspect_bits {
      outside[k] = if i32(k) < present { 0 } else { i32.max_value() }
    }

    for rank in ranks {
      invariant every k in 0..present {
        is_coarse_bound(outside[k], @areas[group * suspect_bits + k], direction)
      }

      prove every k in 0..present {
        is_coarse_bound(coarse_dot(rank, k, direction), @areas[group * suspect_bits + k], direction)
      } by {
        rank_is_bound(rank, @areas, group * suspect_bits, k, direction)
      }

      for k in 0..suspect_bits {
        outside[k] = max(outside[k], rank.x[k] * x + rank.y[k] * y + rank.z[k] * z)
      }
    }

    for k in 0..suspect_bits { least[k] = min(least[k], outside[k]) }
  }

  for k in 0..suspect_bits {
    least[k] = (least[k] >> (normal_bits - normal_cut - direction_cut)) - @beam_edge - blur
  }

  least
}

// Whether every area that's not a suspect is surely more than `angle` from the beam.
pub spec fn Darkness.are_others_far(self, suspects: Suspects, pose: Pose, angle: Int) -> Bool {
  every area, fences in @areas {
    is_suspect(suspects, area)
      or is_outside_by(
        fences,
        heading(pose.pan + @facing, pose.tilt),
        angle * per_angle + @beam_edge,
      )
  }
}

// Includes every area whose clearance from this pose is up to `angle`.
pub simd fn Darkness.suspects(self, pose: Pose, angle: Int) -> Suspects {
  claim @are_others_far(result, pose, max(angle, 0))

  bounds = @bounds(pose)
  limit = i32(angle.clamp(0, full_turn) * per_angle)
  masks.bitmask_x16(k => bounds[k] < limit)
}

// An angle within which there's no suspect.
pub simd fn Darkness.leeway(self, pose: Pose) -> i32 {
  claim result < 0 or @are_others_far(0, pose, result)

  bounds = @bounds(pose)
  var least = i32.max_value()
  for k in 0..suspect_bits { least = min(least, bounds[k]) }
  if least < 0 { -1 } else { least / per_angle }
}

pub inline fn Darkness.each_suspect(self, suspects: Suspects, visit: fn(Int)) {
  for group in 0..@areas.size by suspect_bits {
    each_lane(suspects, bit => if group + bit < @areas.size { visit(group + bit) })
  }
}

// Gives the angle that `clearance` would for each lane, if the suspects were the only areas.
pub inline fn Darkness.clearances(self, bearings: Row, tilts: Row, suspects: Suspects) -> Row {
  claim every k in 0..batch_size {
    result[k] == @clearance_among(suspects, bearings[k], tilts[k])
  }

  prove every k in 0..batch_size {
    @nearest(0, heading(bearings[k], tilts[k]), @areas.size) == @far
  }

  var angles = [@angle_of(@far); batch_size]
  if suspects != 0 { @measure(bearings, tilts, suspects, edit angles) }
  angles
}

simd fn Darkness.measure(self, bearings: Row, tilts: Row, suspects: Suspects, edit angles: Row) {
  claim every k in 0..batch_size {
    angles[k] == @clearance_among(suspects, bearings[k], tilts[k])
  }

  (east, north) = (sine_batch(bearings, quarter_turn), sine_batch(bearings, 0))
  (down, outward) = (sine_batch(tilts, quarter_turn), sine_batch(tilts, 0))
  var x: [Sine; batch_size] = [0; batch_size], y: [Sine; batch_size] = [0; batch_size]
  for k in 0..batch_size {
    x[k] = share(outward[k], east[k])
    y[k] = share(outward[k], north[k])
  }

  prove every k in 0..batch_size {
    Direction { x: x[k], y: y[k], z: -down[k] } == heading(bearings[k], tilts[k])
  }

  var nearest = [@far; batch_size]
  for index, fences in @areas {
    invariant every k in 0..batch_size {
      nearest[k] == @nearest(suspects, heading(bearings[k], tilts[k]), index)
    }

    if not is_suspect(suspects, index) { continue }
    var outside = [Margin(least_margin); batch_size]
    for done, fence in fences {
      invariant every k in 0..batch_size {
        outside[k] == outside_of(fences[..done], heading(bearings[k], tilts[k]))
      }

      for k in 0..batch_size {
        outside[k] = max(outside[k], fence.dot(Direction { x: x[k], y: y[k], z: -down[k] }))
      }
    }

    for k in 0..batch_size { nearest[k] = min(nearest[k], outside[k]) }
  }

  for k in 0..batch_size { angles[k] = @angle_of(nearest[k]) }
}

// A pose, with the clearance of its beam.
pub data Beam { pose: Pose, clearance: Int }

pub fn Darkness.beam(self, pose: Pose) -> Beam {
  claim result.pose == pose and result.clearance == @clearance_at(pose)

  Beam { pose, clearance: @clearance(pose).angle }
}

// Whether a lit lamp can go from one beam to the other, however its motors share the move.
pub fn is_clear_between(from: Beam, to: Beam) -> Bool {
  // Each pose on the way is within the clearance of one end or the other.
  claim if result {
    every pan: Int, tilt: Int {
      if is_between(from.pose.pan, pan, to.pose.pan)
          and is_between(from.pose.tilt, tilt, to.pose.tilt) {
        is_covered(from, pan, tilt) or is_covered(to, pan, tilt)
      }
    }
  }

  turned = (to.pose.pan - from.pose.pan).abs() + (to.pose.tilt - from.pose.tilt).abs()
  from.clearance > 0 and to.clearance > 0 and turned < from.clearance + to.clearance
}

// No pose on the way is in an area, if a clearance is never too large.
pub proof fn a_clear_move_is_covered(darkness: Darkness, from: Pose, way: Pose, to: Pose) {
  require darkness.is_clear_move(from, to)
  require is_between(from.pan, way.pan, to.pan), is_between(from.tilt, way.tilt, to.tilt)
  claim distance(from, way) < darkness.clearance_at(from)
    or distance(to, way) < darkness.clearance_at(to)
}

spec fn is_between(one: Int, n: Int, other: Int) -> Bool { one <= n <= other or other <= n <= one }

spec fn is_covered(beam: Beam, pan: Int, tilt: Int) -> Bool {
  (pan - beam.pose.pan).abs() + (tilt - beam.pose.tilt).abs() < beam.clearance
}
