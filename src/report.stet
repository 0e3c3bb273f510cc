// The text that a committee reads: the unlit moments and their causes, the cues and the frames.
import parallel
import ./aiming { Pair, Spot, aim_pairs }
import ./angles { Aim }
import ./clock { duration_text, time_text }
import ./darkness { Beam, Darkness, is_clear_between }
import ./frames { Header, Setting }
import ./poses { Pose, each_turn, follow, is_in_reach, is_off_the_stops, is_one_step }
import ./rig { Performance }
import ./show { Lamp, Route, Show, Span }
import ./cues as cues { Cue }

type Metres = Decimal(1)
type Degrees = Decimal(2)

// Why a lamp didn't light a route from one frame to the next.
type Obstacle = out_of_reach | out_of_range | protected(Size) | too_fast | busy(Size) | no_time

fn Obstacle.text(self, show: Show) -> Text {
  match self {
    :out_of_reach => "out of reach"
    :out_of_range => "outside the turning range"
    :protected(area) => "would light {show.areas[area].name}"
    :too_fast => "too fast to follow"
    :busy(route) => "lighting {show.routes[route].name}"
    :no_time => "repositioning, or not free for long enough"
  }
}

// Returns what would stop a lamp from turning between two aims, if it had nothing else to do.
fn obstacle_between(lamp: Lamp, darkness: Darkness, here: Aim, next: Aim) -> Obstacle? {
  // All turns in range make the same move, so any will do. A lamp that points straight down can
  // already face the way that the walker will go.
  var move: (Pose, Pose)? = none
  each_turn(lamp, if here.tilt == 0 { Aim { ..next, tilt: 0 } } else { here }, from => {
    to = follow(lamp, from, next)
    if is_off_the_stops(lamp, to) { move = (from, to) }
  })

  (from, to) = move else return :out_of_range
  if not is_one_step(lamp, from, to) { return :too_fast }
  if darkness.suspects(from, (to.pan - from.pan).abs() + (to.tilt - from.tilt).abs()) == 0 {
    return none
  }

  (one, other) = (darkness.clearance(from), darkness.clearance(to))
  if is_clear_between(
    Beam { pose: from, clearance: one.angle },
    Beam { pose: to, clearance: other.angle },
  ) {
    return none
  }

  nearer = if one.angle <= other.angle { one } else { other }
  :protected(nearer.area else panic("a beam that isn't clear has an area near it"))
}

// Returns each lamp's obstacle from this tick to the next.
simd fn fixed_obstacles(
  show: Show,
  darkness: [Darkness],
  route: Route,
  tick: Int,
) -> List<Obstacle?> {
  (from, to) =
    (Spot(route, route.leg_at(tick), tick), Spot(route, route.leg_at(tick + 1), tick + 1))
  var found = List<Obstacle?>.filled(show.lamps.size, :out_of_reach)
  var reaching = List.filled_by(show.lamps.size, lamp => lamp)
  reaching.retain(
    lamp => [from.at, to.at].all(at => is_in_reach(show.lamps[lamp], at, route.height))
  )
  aim_pairs(
    show.lamps,
    route,
    reaching,
    lamp => Pair { lamp, from, to },
    (lamp, here, next) => {
      found[lamp] = obstacle_between(show.lamps[lamp], darkness[lamp], here, next)
    },
  )

  found
}

// `cues` are one lamp's.
fn booking_at(cues: [Cue], tick: Int) -> Obstacle {
  latest = cues.get(cues.partition_point(cue => cue.span.first <= tick) - 1)
  if latest is some(cue) and tick < cue.span.last { :busy(cue.route) } else { :no_time }
}

fn metres(millimetres: Int) -> Metres { Metres.units((millimetres + 50).floor_div(100)) }

// Gives the place and each lamp's obstacle in the middle of the gap.
fn describe_gap(
  edit text: Text,
  show: Show,
  darkness: [Darkness],
  cues_by_lamp: [List<Cue>],
  route: Route,
  gap: Span,
) {
  middle = (gap.first + gap.last) / 2
  var obstacles = fixed_obstacles(show, darkness, route, middle)
  for index, edit obstacle in obstacles {
    obstacle = obstacle else booking_at(cues_by_lamp[index], middle)
  }

  at = route.position(middle)
  text += "  unlit {time_text(gap.first, show.rate)} to {time_text(gap.last, show.rate)}"
  text += " ({duration_text(gap.length(), show.rate)}), around {metres(at.x)},{metres(at.y)}\n"
  for first in 0..obstacles.size {
    obstacle = obstacles[first] else continue
    text += "    {show.lamps[first].name}"
    for other in first + 1..obstacles.size {
      if obstacles[other] != obstacle { continue }
      text += ", {show.lamps[other].name}"
      obstacles[other] = none
    }

    text += ": {obstacle.text(show)}\n"
  }
}

// `darkness` has an item for each lamp.
pub fn summary(show: Show, darkness: [Darkness], performance: Performance) -> Text {
  var cues_by_lamp = List.filled(show.lamps.size, List<Cue>())
  var cue_counts = List.filled(show.routes.size, 0)
  for cue in performance.cues {
    cues_by_lamp[cue.lamp].push(cue)
    cue_counts[cue.route] += 1
  }

  by_route = parallel.filled_by(show.routes.size, index => {
    (route, gaps) = (show.routes[index], performance.gaps[index][..])
    unlit = duration_text(gaps.sum(gap => gap.length()), show.rate)
    verdict = if gaps.is_empty() { "lit throughout" } else { "unlit for {unlit}" }
    var pieces: List<Text> = [
      "{route.name}: {cue_counts[index].with_noun("cue", "cues")}, {verdict}\n",
    ]
    pieces.append(parallel.map(gaps.chunks(32).list(), group => {
      var piece = ""
      for gap in group {
        describe_gap(edit piece, show, darkness, cues_by_lamp, route, gap)
      }

      piece
    }))

    pieces
  })

  span = show.span()
  var text = "{show.lamps.size.with_noun("lamp", "lamps")} and {show.routes.size.with_noun("route", "routes")}"
  text += ", from {time_text(span.first, show.rate)} to {time_text(span.last, show.rate)}\n"
  text.reserve(by_route.sum(pieces => pieces.sum(piece => piece.size)))
  for pieces in by_route {
    for piece in pieces { text += piece }
  }

  text
}

// A row for each time that a lamp is lit.
pub fn cues_csv(show: Show, cues: [Cue]) -> Text {
  var text = "on,off,lamp,route\n"
  for cue in cues {
    text += "{time_text(cue.span.first, show.rate)},{time_text(cue.span.last, show.rate)}"
    text += ",{show.lamps[cue.lamp].name},{show.routes[cue.route].name}\n"
  }

  text
}

pub fn frames_heading(header: Header) -> Text {
  "time{header.lamps.map(name => ",{name} pan,{name} tilt,{name} open").join("")}\n"
}

pub fn frame_row(header: Header, tick: Int, frame: [Setting]) -> Text {
  var row = time_text(tick, header.rate)
  for setting in frame {
    row += ",{Degrees.units(setting.pan)},{Degrees.units(setting.tilt)},{Int(setting.is_open)}"
  }

  row + "\n"
}
