// How far a lamp's beam is from the protected areas.
//
// A fence is a plane through the lamp that has a whole area on its inner side. A beam that's wholly
// outside any one of an area's fences can't touch that area, so each test is a dot product.
import masks
import ./angles {
  Lane, Row, batch_size, cosine, each_lane, full_turn, quarter_turn, sine, sine_batch, unit,
}
import ./poses { Pose }
import ./rows { floats, greater, lesser }
import ./show { Area, Lamp, Show }

data Vector { x: Int, y: Int, z: Int }

fn Vector.dot(self, other: Vector) -> Int { @x * other.x + @y * other.y + @z * other.z }

fn Vector.cross(self, other: Vector) -> Vector {
  Vector {
    x: @y * other.z - @z * other.y,
    y: @z * other.x - @x * other.z,
    z: @x * other.y - @y * other.x,
  }
}

fn Vector.negated(self) -> Vector { Vector { x: -@x, y: -@y, z: -@z } }

fn Vector.longest_side(self) -> Int { max(@x.abs(), max(@y.abs(), @z.abs())) }

fn sum(vectors: [Vector]) -> Vector {
  Vector { x: vectors.sum(v => v.x), y: vectors.sum(v => v.y), z: vectors.sum(v => v.z) }
}

// A fence is kept as its outward normal, with a length of 2^30.
const normal_bits = 30

fn Vector.normalized(self) -> Vector? {
  if @longest_side() == 0 { return none }
  excess = u64(@longest_side()).bit_width() - normal_bits
  scaled = if excess > 0 {
    Vector { x: @x >> excess, y: @y >> excess, z: @z >> excess }
  } else {
    Vector { x: @x << -excess, y: @y << -excess, z: @z << -excess }
  }

  length = scaled.dot(scaled).isqrt()
  Vector {
    x: (scaled.x << normal_bits) / length,
    y: (scaled.y << normal_bits) / length,
    z: (scaled.z << normal_bits) / length,
  }
}

// Returns none unless every corner is on the plane's inner side, which is tested before rounding.
fn fence_for(outward: Vector, corners: [Vector]) -> Vector? {
  if corners.all(corner => outward.dot(corner) <= 0) { outward.normalized() } else { none }
}

// Normals that nearly cancel leave a sum that's mostly their rounding errors.
const shortest_bevel = 1 << (normal_bits - 12)

// An area that surrounds the lamp has no fences.
fn fences_around(lamp: Lamp, area: Area) -> List<Vector> {
  var corners = List<Vector>()
  for at in area.corners {
    for z in [0, area.height] {
      corners.push_unique(Vector { x: at.x - lamp.at.x, y: at.y - lamp.at.y, z: z - lamp.height })
    }
  }

  // One behind the lamp settles a beam that points well away, so it comes first.
  var fences = List<Vector>()
  if sum(corners.filter_map(corner => corner.normalized())).negated().normalized() is some(back)
      and fence_for(back, corners) is some(fence) {
    fences.push(fence)
  }

  // One on each edge of the area's outline, as the lamp sees it.
  var touching = List.filled(corners.size, List<Vector>())
  for i, from in corners {
    for j, to in corners {
      fence = fence_for(from.cross(to), corners) else continue
      fences.push_unique(fence)
      touching[i].push_unique(fence)
      touching[j].push_unique(fence)
    }
  }

  // One across each corner of the outline, or a sharp one would cast a long spike of darkness.
  for meeting in touching {
    bevel = sum(meeting)
    if bevel.longest_side() >= shortest_bevel and bevel.normalized() is some(fence) {
      fences.push_unique(fence)
    }
  }

  fences
}

// A radian in hundredths of a degree, rounded down.
const radian = 5729

// Covers the rounding of the sines and the normals, which comes to less than half of it.
const slack = 1

// A fence with a length of 1, for estimates.
pub data Normal { x: F32, y: F32, z: F32 }

fn Vector.rough(self) -> Normal {
  scale = F32(1 << normal_bits)
  Normal { x: F32(@x) / scale, y: F32(@y) / scale, z: F32(@z) / scale }
}

// A fence from each of sixteen areas. Those that have run out get zero, which clears no beam.
data Rank { x: [F32; suspect_bits], y: [F32; suspect_bits], z: [F32; suspect_bits] }

fn ranks_of(areas: [List<Vector>]) -> List<Rank> {
  var ranks = List<Rank>()
  for lane, fences in areas {
    ranks.grow_to(fences.size, Rank {
      x: [0.0; suspect_bits],
      y: [0.0; suspect_bits],
      z: [0.0; suspect_bits],
    })

    for index, fence in fences {
      normal = fence.rough()
      (ranks[index].x[lane], ranks[index].y[lane], ranks[index].z[lane]) =
        (normal.x, normal.y, normal.z)
    }
  }

  ranks
}

// The protected areas, as one lamp sees them.
pub type Darkness {
  areas: List<List<Vector>>,
  pub readonly normals: List<List<Normal>>,
  ranks: List<List<Rank>>,
  facing: Int,
  beam_edge: Int,  // The sine of half the beam, on the scale of a normal times a direction.
  far: Int,        // A beam that's this far out, on that scale, can't get to an area in one frame.
}

pub fn Darkness.new(lamp: Lamp, areas: [Area]) -> Darkness {
  beam_edge = sine(lamp.beam.ceil_div(2)) << normal_bits
  longest_step = lamp.pan.step + lamp.tilt.step
  fenced = areas.map(area => fences_around(lamp, area))
  Darkness {
    normals: fenced.map(fences => fences.map(fence => fence.rough())),
    ranks: fenced.chunks(suspect_bits).map(ranks_of),
    areas: fenced,
    facing: lamp.facing,
    beam_edge,
    far: beam_edge + (((longest_step + slack) * unit).ceil_div(radian) << normal_bits),
  }
}

pub fn darkness_by_lamp(show: Show) -> List<Darkness> {
  show.lamps.map(lamp => Darkness(lamp, show.areas))
}

fn Darkness.direction(self, pose: Pose) -> Vector {
  bearing = pose.pan + @facing
  outward = sine(pose.tilt)
  Vector {
    x: outward * cosine(bearing) / unit,
    y: outward * sine(bearing) / unit,
    z: -cosine(pose.tilt),
  }
}

// An angle that the beam can turn by, in any direction, without touching an area. It's never too
// large, since the difference of two sines is at most that of their angles. `area` is the position
// of the nearest one in the show's list, if any is within a frame's turn.
pub data Clearance { angle: Int, area: Size? }

pub fn Darkness.clearance(self, pose: Pose) -> Clearance {
  direction = @direction(pose)
  var nearest = @far, area: Size? = none
  @each_suspect(@suspects(pose, angle_of(@far - @beam_edge)), index => {
    var outside = -(unit << normal_bits)
    for fence in @areas[index] { outside = max(outside, fence.dot(direction)) }
    if outside < nearest { (nearest, area) = (outside, index) }
  })

  Clearance { angle: angle_of(nearest - @beam_edge), area }
}

fn angle_of(dot_product: Int) -> Int { (dot_product >> normal_bits) * radian / unit - slack }

// The areas that a beam may be near. Bit k stands for areas k, k + 16, k + 32 and so on.
pub type Suspects = u16

pub const suspect_bits = 16
pub const all_suspects: Suspects = 0xFFFF

// For each bit of Suspects, a bound that its areas' clearances are surely above.
inline fn Darkness.bounds(self, pose: Pose) -> [F32; suspect_bits] {
  direction = @direction(pose)
  (x, y, z) = (F32(direction.x), F32(direction.y), F32(direction.z))
  var least = [F32.infinity(); suspect_bits]
  for group, ranks in @ranks {
    present = F32(@areas.size - group * suspect_bits)
    var outside = floats<suspect_bits>(k => if F32(k) < present { 0.0 } else { F32.infinity() })
    for rank in ranks {
      for k in 0..suspect_bits {
        outside[k] = greater(outside[k], rank.x[k].mul_add(x, rank.y[k].mul_add(y, rank.z[k] * z)))
      }
    }

    least = floats<suspect_bits>(k => lesser(least[k], outside[k]))
  }

  // Rounding takes under four hundredths of a degree off a clearance.
  edge = F32(@beam_edge >> normal_bits)
  floats<suspect_bits>(k => (least[k] - edge) * (F32(radian) / F32(unit)) - F32(slack + 4))
}

// Includes every area whose clearance from this pose is up to `angle`.
pub simd fn Darkness.suspects(self, pose: Pose, angle: Int) -> Suspects {
  bounds = @bounds(pose)
  masks.bitmask_x16(k => bounds[k] < F32(angle))
}

// An angle within which there's no suspect.
pub simd fn Darkness.leeway(self, pose: Pose) -> i32 {
  bounds = @bounds(pose)
  var least = i32(full_turn)
  for k in 0..suspect_bits {
    least = min(least, i32(bounds[k].floor().to_int_clamped(-1, full_turn)))
  }

  least
}

pub inline fn Darkness.each_suspect(self, suspects: Suspects, visit: fn(Int)) {
  for group in 0..@areas.size by suspect_bits {
    each_lane(suspects, bit => if group + bit < @areas.size { visit(group + bit) })
  }
}

// Gives the angle that `clearance` would for each lane, if the suspects were the only areas. The
// floats are exact, since they hold whole numbers below 2^52.
pub inline fn Darkness.clearances(self, bearings: Row, tilts: Row, suspects: Suspects) -> Row {
  var angles = [Lane(angle_of(@far - @beam_edge)); batch_size]
  if suspects != 0 { @measure(bearings, tilts, suspects, edit angles) }
  angles
}

simd fn Darkness.measure(self, bearings: Row, tilts: Row, suspects: Suspects, edit angles: Row) {
  (east, north) = (sine_batch(bearings, quarter_turn), sine_batch(bearings, 0))
  (down, outward) = (sine_batch(tilts, quarter_turn), sine_batch(tilts, 0))
  var x = [0.0; batch_size], y = [0.0; batch_size], z = [0.0; batch_size]
  for k in 0..batch_size {
    x[k] = (F64(outward[k]) * (1.0 / F64(unit)) * F64(east[k])).trunc()
    y[k] = (F64(outward[k]) * (1.0 / F64(unit)) * F64(north[k])).trunc()
    z[k] = -F64(down[k])
  }

  var nearest = [F64(@far); batch_size]
  @each_suspect(suspects, area => {
    var outside = [-F64(unit << normal_bits); batch_size]
    for fence in @areas[area] {
      (fence_x, fence_y, fence_z) = (F64(fence.x), F64(fence.y), F64(fence.z))
      for k in 0..batch_size {
        dot = x[k].mul_add(fence_x, y[k].mul_add(fence_y, z[k] * fence_z))
        outside[k] = if outside[k] > dot { outside[k] } else { dot }
      }
    }

    for k in 0..batch_size {
      nearest[k] = if nearest[k] < outside[k] { nearest[k] } else { outside[k] }
    }
  })

  for k in 0..batch_size {
    margin = ((nearest[k] - F64(@beam_edge)) * (1.0 / F64(1 << normal_bits))).floor()
    angles[k] = i32((margin * (F64(radian) / F64(unit))).to_int_clamped(-unit, unit)) - slack
  }
}

// A pose, with the clearance of its beam.
pub data Beam { pose: Pose, clearance: Int }

pub fn Darkness.beam(self, pose: Pose) -> Beam { Beam { pose, clearance: @clearance(pose).angle } }

// Whether a lit lamp can go from one beam to the other, however its motors share the move.
pub fn is_clear_between(from: Beam, to: Beam) -> Bool {
  // Each pose on the way is within the clearance of one end or the other.
  claim if result {
    every pan: Int, tilt: Int {
      if is_between(from.pose.pan, pan, to.pose.pan)
          and is_between(from.pose.tilt, tilt, to.pose.tilt) {
        is_covered(from, pan, tilt) or is_covered(to, pan, tilt)
      }
    }
  }

  turned = (to.pose.pan - from.pose.pan).abs() + (to.pose.tilt - from.pose.tilt).abs()
  from.clearance > 0 and to.clearance > 0 and turned < from.clearance + to.clearance
}

spec fn is_between(one: Int, n: Int, other: Int) -> Bool { one <= n <= other or other <= n <= one }

spec fn is_covered(beam: Beam, pan: Int, tilt: Int) -> Bool {
  (pan - beam.pose.pan).abs() + (tilt - beam.pose.tilt).abs() < beam.clearance
}
