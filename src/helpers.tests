// What the tests share. The geometry here is in floating point, and calls none of the program's.
import ./poses { Pose }
import ./show { Lamp, Show }
import ./show_file

// An ordinary moving head, 8 m up, to follow a lamp's name and place in a show file.
pub const head = "height 8 facing 0 pan -270..270 speed 90 tilt -110..110 speed 60 beam 6"

pub fn show_of(text: Str) -> Show {
  show_file.parse(text) catch e { panic("{e}") }
}

// Reads one lamp from all that follows its name.
pub fn lamp_of(text: Str) -> Lamp {
  show_of("lamp L {text}\nroute R height 0\n0:00:00 0,0\n0:00:01 0,0").lamps[0]
}

// The degrees between the middle of a lamp's beam and a point, which is in millimetres.
pub fn degrees_off_beam(lamp: Lamp, pose: Pose, x: F64, y: F64, z: F64) -> F64 {
  bearing = (F64(pose.pan + lamp.facing) / 100.0).to_radians()
  tilt = (F64(pose.tilt) / 100.0).to_radians()
  (east, north, up) = (x - F64(lamp.at.x), y - F64(lamp.at.y), z - F64(lamp.height))
  along = tilt.sin() * (east * bearing.cos() + north * bearing.sin()) - tilt.cos() * up
  across = max(east * east + north * north + up * up - along * along, 0.0).sqrt()
  across.atan2(along).to_degrees()
}
