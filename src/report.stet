// The text that a committee reads: the unlit moments and their causes,, the cues and the frames.
import ./clock { duration_text, time_text }
import ./darkness { Darkness, is_clear_between }
import ./frames { Header, Setting }
import ./poses { Pose, aim_at, each_turn, follow, is_in_reach, is_off_the_stops, is_one_step }
import ./rig { Performance, Spell }
import ./show { Lamp, Route, Show, Span }

type Metres = Decimal(1)
type Degrees = Decimal(2)

// Why a lamp didn't light a route from one frame to the next.
type Obstacle = out_of_reach | out_of_range | protected(Size) | too_fast | busy(Size) | no_time

fn Obstacle.text(self, show: Show) -> Text {
  match self {
    :out_of_reach => "out of reach"
    :out_of_range => "outside the turning range"
    :protected(area) => "would light {show.areas[area].name}"
    :too_fast => "too fast to follow"
    :busy(route) => "lighting {show.routes[route].name}"
    :no_time => "repositioning, or not free for long enough"
  }
}

// Returns what would stop the lamp even if it had nothing else to do.
fn fixed_obstacle(lamp: Lamp, darkness: Darkness, route: Route, tick: Int) -> Obstacle? {
  (here, next) = (route.position(tick), route.position(tick + 1))
  if not [here, next].all(at => is_in_reach(lamp, at, route.height)) { return :out_of_reach }

  // All turns in range make the same move, so any will do.
  var move: (Pose, Pose)? = none
  each_turn(lamp, aim_at(lamp, here, route.height), from => {
    to = follow(lamp, from, aim_at(lamp, next, route.height))
    if is_off_the_stops(lamp, to) { move = (from, to) }
  })

  (from, to) = move else return :out_of_range
  if not is_one_step(lamp, from, to) { return :too_fast }
  if is_clear_between(darkness.beam(from), darkness.beam(to)) { return none }
  (one, other) = (darkness.clearance(from), darkness.clearance(to))
  nearer = if one.angle <= other.angle { one } else { other }
  :protected(nearer.area else panic("a beam that isn't clear has an area near it"))
}

// `spells` are one lamp's.
fn booking_at(spells: [Spell], tick: Int) -> Obstacle {
  latest = spells.get(spells.partition_point(spell => spell.span.first <= tick) - 1)
  if latest is some(spell) and tick < spell.span.last { :busy(spell.route) } else { :no_time }
}

fn metres(millimetres: Int) -> Metres { Metres.units((millimetres + 50).floor_div(100)) }

// Gives the place and each lamp's obstacle in the middle of the gap.
fn gap_text(
  show: Show,
  darkness: [Darkness],
  spells_by_lamp: [List<Spell>],
  route: Route,
  gap: Span,
) -> Text {
  middle = (gap.first + gap.last) / 2
  var lamps_by_obstacle = Map<Obstacle, List<Text>>()
  for index, lamp in show.lamps {
    obstacle = fixed_obstacle(lamp, darkness[index], route, middle)
      else booking_at(spells_by_lamp[index], middle)
    lamps_by_obstacle.get_or_insert(obstacle, []).push(lamp.name)
  }

  at = route.position(middle)
  var text = "  unlit {time_text(gap.first, show.rate)} to {time_text(gap.last, show.rate)}"
  text += " ({duration_text(gap.length(), show.rate)}), around {metres(at.x)},{metres(at.y)}\n"
  for obstacle, names in lamps_by_obstacle {
    text += "    {names.join(", ")}: {obstacle.text(show)}\n"
  }

  text
}

// `darkness` has an item for each lamp.
pub fn summary(show: Show, darkness: [Darkness], performance: Performance) -> Text {
  var spells_by_lamp = List.filled(show.lamps.size, List<Spell>())
  var cue_counts = List.filled(show.routes.size, 0)
  for spell in performance.spells {
    spells_by_lamp[spell.lamp].push(spell)
    cue_counts[spell.route] += 1
  }

  span = show.span()
  var text = "{show.lamps.size.with_noun("lamp", "lamps")} and {show.routes.size.with_noun("route", "routes")}"
  text += ", from {time_text(span.first, show.rate)} to {time_text(span.last, show.rate)}\n"
  for index, route in show.routes {
    gaps = performance.gaps[index]
    unlit = duration_text(gaps.sum(gap => gap.length()), show.rate)
    verdict = if gaps.is_empty() { "lit throughout" } else { "unlit for {unlit}" }
    text += "{route.name}: {cue_counts[index].with_noun("cue", "cues")}, {verdict}\n"
    for gap in gaps { text += gap_text(show, darkness, spells_by_lamp, route, gap) }
  }

  text
}

// A row for each time that a lamp is lit.
pub fn cues_csv(show: Show, spells: [Spell]) -> Text {
  var text = "on,off,lamp,route\n"
  for spell in spells {
    text += "{time_text(spell.span.first, show.rate)},{time_text(spell.span.last, show.rate)}"
    text += ",{show.lamps[spell.lamp].name},{show.routes[spell.route].name}\n"
  }

  text
}

pub fn frames_heading(header: Header) -> Text {
  "time{header.lamps.map(name => ",{name} pan,{name} tilt,{name} open").join("")}\n"
}

pub fn frame_row(header: Header, tick: Int, frame: [Setting]) -> Text {
  var row = time_text(tick, header.rate)
  for setting in frame {
    row += ",{Degrees.units(setting.pan)},{Degrees.units(setting.tilt)},{Int(setting.is_open)}"
  }

  row + "\n"
}
