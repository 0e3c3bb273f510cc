// What the tests share, apart from the shows in drawn_shows.tests.
import ./aiming { aim_along }
import ./angles { Aim }
import ./clock { time_text }
import ./darkness { darkness_by_lamp }
import ./effort { StepLimit, usual_limit }
import ./plan { Schedule, plan }
import ./poses { Pose }
import ./rig { Performance, Rig, usual_page_size }
import ./show { Height, Lamp, Point, Route, Show, Waypoint }
import ./show_file

// An ordinary moving head, 8 m up, to follow a lamp's name and place in a show file.
pub const ordinary = "height 8 facing 0 pan -270..270 speed 90 tilt -110..110 speed 60 beam 6"

// The same, but its tilt stops at straight down.
pub const no_flip = "height 8 facing 0 pan -270..270 speed 90 tilt 0..90 speed 60 beam 6"

// With this, every search is a simple one.
pub const no_steps = StepLimit { at_first: 0, per_opening: 0, in_all: 0 }

pub fn show_of(text: Str) -> Show {
  show_file.parse(text) catch e { panic("{e}") }
}

pub fn every_tick(show: Show) -> List<Int> {
  span = show.span()
  List.filled_by(span.length() + 1, i => span.first + i)
}

pub fn planned(show: Show, limit: StepLimit = usual_limit) -> Schedule {
  plan(show, darkness_by_lamp(show), limit)
}

// Returns the frames file and what the rig did. The schedule may be for another show.
pub fn run_rig(
  show: Show,
  schedule: Schedule,
  watched: [Int] = [],
  page_size: Int = usual_page_size,
) -> (List<u8>, Performance) {
  darkness = darkness_by_lamp(show)
  var frames = List<u8>()
  performance =
    Rig { show, darkness, schedule, watched, page_size }.perform(bytes => frames.extend(bytes))
  (frames, performance)
}

// Plans and runs a show, with a sample at every tick.
pub fn performed(show: Show) -> Performance { run_rig(show, planned(show), every_tick(show)).1 }

// Reads one lamp from all that follows its name.
pub fn lamp_of(text: Str) -> Lamp {
  show_of("lamp L {text}\nroute R height 0\n0:00:00 0,0\n0:00:01 0,0").lamps[0]
}

// The aim at a walker who stands still.
pub fn aim_at(lamp: Lamp, at: Point, height: Height) -> Aim {
  waypoints: List<Waypoint> = [Waypoint { tick: 0, at }, Waypoint { tick: 1, at }]
  aim_along(lamp, Route { name: "R", height, waypoints }, 0)
}

// The degrees between the middle of a lamp's beam and a point, which is in millimetres. It's in
// floating point, and calls none of the program's geometry.
pub fn degrees_off_beam(lamp: Lamp, pose: Pose, x: F64, y: F64, z: F64) -> F64 {
  bearing = (F64(pose.pan + lamp.facing) / 100.0).to_radians()
  tilt = (F64(pose.tilt) / 100.0).to_radians()
  (east, north, up) = (x - F64(lamp.at.x), y - F64(lamp.at.y), z - F64(lamp.height))
  along = tilt.sin() * (east * bearing.cos() + north * bearing.sin()) - tilt.cos() * up
  across = max(east * east + north * north + up * up - along * along, 0.0).sqrt()
  across.atan2(along).to_degrees()
}

// The waypoints of a walker who goes anticlockwise around the origin, 10 m out, in 20 s a lap.
pub fn laps(count: Int) -> Text {
  corners = ["10,0", "0,10", "-10,0", "0,-10"]
  List.filled_by(4 * count + 1, i => "{time_text(5 * i, 1)} {corners[i % 4]}").join("\n")
}
