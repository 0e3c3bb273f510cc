// Where a beam's light falls, in floating point. It calls none of the program's geometry.
import /src/show { Area, Lamp, Route }

// From a lamp, in millimetres.
data Vector { x: F64, y: F64, z: F64 }

fn Vector.dot(self, other: Vector) -> F64 { @x * other.x + @y * other.y + @z * other.z }

fn Vector.cross(self, other: Vector) -> Vector {
  Vector {
    x: @y * other.z - @z * other.y,
    y: @z * other.x - @x * other.z,
    z: @x * other.y - @y * other.x,
  }
}

fn Vector.length(self) -> F64 { @dot(self).sqrt() }

// In radians.
fn Vector.angle_to(self, other: Vector) -> F64 { @cross(other).length().atan2(@dot(other)) }

fn seen_from(lamp: Lamp, x: F64, y: F64, z: Int) -> Vector {
  Vector { x: x - F64(lamp.at.x), y: y - F64(lamp.at.y), z: F64(z - lamp.height) }
}

// The middle of the beam. The angles are in hundredths of a degree, and needn't be whole.
fn ray(lamp: Lamp, pan: F64, tilt: F64) -> Vector {
  (bearing, lean) = (((pan + F64(lamp.facing)) / 100.0).to_radians(), (tilt / 100.0).to_radians())
  Vector { x: lean.sin() * bearing.cos(), y: lean.sin() * bearing.sin(), z: -lean.cos() }
}

// The least angle between a ray and any point of a line's segment. The lamp's own place has no
// direction, so it doesn't count.
fn angle_to_segment(ray: Vector, from: Vector, to: Vector) -> F64 {
  normal = from.cross(to)
  if normal.length() > 0.0
      and from.cross(ray).dot(normal) >= 0.0
      and ray.cross(to).dot(normal) >= 0.0 {
    return ray.dot(normal).abs().atan2(ray.cross(normal).length())
  }

  var least = F64.infinity()
  for end in [from, to] {
    if end.length() > 0.0 { least = min(least, ray.angle_to(end)) }
  }

  least
}

// An area is all the points whose dot product with each of its faces' `outward` is at most `limit`.
data Face { outward: Vector, limit: F64 }

// An area as one lamp sees it.
pub type Solid { lamp: read Lamp, faces: List<Face>, edges: List<(Vector, Vector)> }

pub fn Solid.new(lamp: Lamp, area: Area) -> Solid {
  from lamp

  feet = area.corners.map(at => seen_from(lamp, F64(at.x), F64(at.y), 0))
  roof = F64(area.height - lamp.height)
  var edges = List<(Vector, Vector)>()
  var faces: List<Face> = [
    Face { outward: Vector { x: 0.0, y: 0.0, z: 1.0 }, limit: roof },
    Face { outward: Vector { x: 0.0, y: 0.0, z: -1.0 }, limit: F64(lamp.height) },
  ]

  for one in feet {
    for other in feet {
      outward = Vector { x: other.y - one.y, y: one.x - other.x, z: 0.0 }
      if one == other or feet.any(foot => outward.dot(foot) > outward.dot(one)) { continue }
      faces.push(Face { outward, limit: outward.dot(one) })
      top = Vector { ..one, z: roof }
      edges.extend([(one, other), (one, top), (top, Vector { ..other, z: roof })])
    }
  }

  Solid { lamp, faces, edges }
}

fn Solid.is_hit_by(self, ray: Vector) -> Bool {
  var enters = 0.0, leaves = F64.infinity()
  for face in @faces {
    rate = face.outward.dot(ray)
    if rate > 0.0 {
      leaves = min(leaves, face.limit / rate)
    } else if rate < 0.0 {
      enters = max(enters, face.limit / rate)
    } else if face.limit < 0.0 {
      return false
    }
  }

  enters <= leaves and leaves > 0.0
}

// The hundredths of a degree from the beam's edge to the nearest point of the area. It's not
// positive if any light falls there.
pub fn Solid.clearance(self, pan: F64, tilt: F64) -> F64 {
  middle = ray(@lamp, pan, tilt)
  var least = if @is_hit_by(middle) { 0.0 } else { F64.infinity() }
  for (one, other) in @edges { least = min(least, angle_to_segment(middle, one, other)) }
  least.to_degrees() * 100.0 - F64(@lamp.beam) / 2.0
}

// Whether the area is dark at every pose that's within these distances of the given one. A beam
// turns by no more than its two motors do, so it halves the poses until their middle settles it.
pub fn Solid.is_dark_around(self, pan: F64, tilt: F64, across: F64, up: F64) -> Bool {
  var left: List<(F64, F64, F64, F64)> = [(pan, tilt, across, up)]
  while left.pop() is some((x, y, wide, high)) {
    clearance = @clearance(x, y)
    if clearance > wide + high { continue }
    if clearance <= 0.0 or wide + high < 0.01 { return false }
    for side in [-0.5, 0.5] {
      left.push(
        if wide > high {
          (x + side * wide, y, wide / 2.0, high)
        } else {
          (x, y + side * high, wide, high / 2.0)
        }
      )
    }
  }

  true
}

// How far a walker is from a lamp, and how far the middle of the beam misses them, in millimetres.
pub fn distance_and_miss(lamp: Lamp, pan: Int, tilt: Int, route: Route, tick: Int) -> (F64, F64) {
  require route.waypoints[0].tick <= tick <= route.waypoints[route.waypoints.size - 1].tick

  next = max(route.waypoints.partition_point(waypoint => waypoint.tick < tick), 1)
  (from, to) = (route.waypoints[next - 1], route.waypoints[next])
  part = F64(tick - from.tick) / F64(to.tick - from.tick)
  x = F64(from.at.x) + F64(to.at.x - from.at.x) * part
  y = F64(from.at.y) + F64(to.at.y - from.at.y) * part
  walker = seen_from(lamp, x, y, route.height)
  middle = ray(lamp, F64(pan), F64(tilt))

  // The nearest that a beam comes to a walker who is behind it is the lamp itself.
  (
    walker.length(),
    if middle.dot(walker) > 0.0 { middle.cross(walker).length() } else { walker.length() },
  )
}
