// Judges what was saved for a show by the rules in NOTES.md. It goes only by the show, the frames
// file, the cues and the report, so it suits the built program as well as a test.
import /src/frames { Reader, Setting }
import /src/show { Axis, Lamp, Route, Show, Span }
import ./geometry { Solid, distance_and_miss }

pub data Saved { frames: List<u8>, cues: Text, report: Text }

pub data Fault { rule: Text, place: Text }

pub Fault is Shown {
  fn text(self) -> Text { "{@place}: {@rule}" }
}

// H:MM:SS.mmm, rounded down.
fn tick_of(time: Str, rate: Int) -> Int {
  parts = time.replace(".", "")
    .split(':')
    .list()
    .map(part => part.to_int() else panic("{time} isn't a time"))
  (((parts[0] * 60 + parts[1]) * 60_000 + parts[2]) * rate).ceil_div(1000)
}

data Cue { lamp: Size, route: Size, span: Span }

fn cues_in(show: Show, csv: Str) -> List<Cue> {
  routes = Map.of(List.filled_by(show.routes.size, i => i), i => (show.routes[i].name, i))
  csv.lines()[1..].map(line => {
    [on, off, name, route] = line.split(',').list() else panic("{line} isn't a cue")
    Cue {
      lamp: show.lamps.find_where(lamp => lamp.name == name) else panic("{name} isn't a lamp"),
      route: routes.get(route) else panic("{route} isn't a route"),
      span: Span { first: tick_of(on, show.rate), last: tick_of(off, show.rate) },
    }
  })
}

// Follows one lamp through the frames.
type Watcher {
  lamp: read Lamp,
  cues: List<Cue>,  // Those that aren't over, last first.
  solids: List<Solid>,
  spare: List<F64>,  // For each area, how far the motors may go before it has to be measured again.
  before: Setting? = none,
}

fn is_in_range(axis: Axis, angle: Int, is_open: Bool) -> Bool {
  margin = if is_open { 100 } else { 0 }
  axis.low + margin <= angle <= axis.high - margin
}

fn Watcher.keeps_the_areas_dark(edit self, before: Setting, now: Setting) -> Bool {
  (across, up) = (F64((now.pan - before.pan).abs()), F64((now.tilt - before.tilt).abs()))
  (pan, tilt) = (F64(now.pan + before.pan) / 2.0, F64(now.tilt + before.tilt) / 2.0)
  for area, edit spare in @spare {
    spare -= across + up
    if spare > 0.0 or not now.is_open { continue }
    if not @solids[area].is_dark_around(pan, tilt, across / 2.0, up / 2.0) { return false }
    spare = @solids[area].clearance(F64(now.pan), F64(now.tilt))
  }

  true
}

// Returns the rule that the lamp's next frame breaks, if it breaks any.
fn Watcher.broken_rule(edit self, show: Show, tick: Int, now: Setting) -> Text? {
  before = @before else Setting { ..now, is_open: false }
  @before = now
  (panned, tilted) = ((now.pan - before.pan).abs(), (now.tilt - before.tilt).abs())
  if not is_in_range(@lamp.pan, now.pan, now.is_open)
      or not is_in_range(@lamp.tilt, now.tilt, now.is_open) {
    return "it's out of range"
  }

  if panned > @lamp.pan.step or tilted > @lamp.tilt.step { return "it's too fast" }
  if now.is_open != before.is_open and panned + tilted > 0 { return "it moves as its shutter does" }
  if not @keeps_the_areas_dark(before, now) { return "it lights a dark area" }

  cue = @cues.last() else return if now.is_open { "it's lit with no cue" } else { none }
  if now.is_open != cue.span.has(tick)
      or (now.is_open and before.is_open != (tick > cue.span.first)) {
    return "its shutter and its cues differ"
  }

  if not now.is_open { return none }
  if tick == cue.span.last { _ = @cues.pop() }
  route = show.routes[cue.route]
  if not route.span().has(tick) { return "it's lit for a walker who isn't there" }

  // Positions are rounded to a millimetre, and angles to a hundredth of a degree.
  (distance, miss) = distance_and_miss(@lamp, now.pan, now.tilt, route, tick)
  if miss > 1.5 + distance * F64(0.01).to_radians() { return "it misses its walker" }
  if @lamp.reach is some(reach) and distance > F64(reach) + 1.5 {
    return "its walker is out of reach"
  }

  none
}

fn judge_frames(show: Show, file: [u8], cues: [Cue]) {
  reader = Reader(file)
  (header, whole) = (reader.header, show.span())
  if header.rate != show.rate
      or header.lamps != show.lamps.map(lamp => lamp.name)
      or (header.first, header.last) != (whole.first - 1, whole.last + 1) {
    fail Fault { rule: "it isn't the show's", place: "the header" }
  }

  var watchers = List<Watcher>()
  for index, lamp in show.lamps {
    var solids = List<Solid>()
    for area in show.areas { solids.push(Solid(lamp, area)) }
    watchers.push(Watcher {
      lamp,
      cues: cues.filter(cue => cue.lamp == index).reversed(),
      solids,
      spare: List.filled(show.areas.size, 0.0),
    })
  }

  reader.play((tick, frame) => {
    for index, edit watcher in watchers {
      if watcher.broken_rule(show, tick, frame[index]) is some(rule) {
        fail Fault { rule, place: "{watcher.lamp.name} at tick {tick}" }
      }
    }
  })

  if watchers.first_where(watcher => not watcher.cues.is_empty()) is some(watcher) {
    fail Fault { rule: "it has a cue that never came", place: watcher.lamp.name }
  }
}

// The longest stretches of a route that no cue lights, found a frame at a time.
fn unlit_spans(route: Route, cues: [Cue]) -> List<Span> {
  whole = route.span()
  var is_lit = List.filled(whole.length(), false), spans = List<Span>()
  for cue in cues {
    for tick in cue.span.first..cue.span.last { is_lit[tick - whole.first] = true }
  }

  for tick in whole.first..whole.last {
    if is_lit[tick - whole.first] { continue }
    if edit spans.last() is some(span) and span.last == tick {
      span.last = tick + 1
    } else {
      spans.push(Span { first: tick, last: tick + 1 })
    }
  }

  spans
}

fn seconds(ticks: Int, rate: Int) -> Text {
  "{ticks / rate}.{(ticks % rate * 1000 / rate).zero_pad(3)} s"
}

// Returns the unlit ticks of all the routes.
fn judge_report(show: Show, report: Str, cues: [Cue]) -> Int {
  lines = report.lines()[1..].filter(line => not line.starts_with("    "))
  var done = 0, total = 0
  for index, route in show.routes {
    own = cues.filter(cue => cue.route == index)
    gaps = unlit_spans(route, own)
    unlit = gaps.sum(gap => gap.length())
    verdict = if unlit == 0 { "lit throughout" } else { "unlit for {seconds(unlit, show.rate)}" }
    if lines.get(done) != "{route.name}: {own.size.with_noun("cue", "cues")}, {verdict}" {
      fail Fault { rule: "its total is wrong", place: route.name }
    }

    for position, gap in gaps {
      is_told = lines.get(done + 1 + position)?.words().list()
          is some(["unlit", from, "to", to, length, "s),", ..])
        and Span { first: tick_of(from, show.rate), last: tick_of(to, show.rate) } == gap
        and "{length} s" == "({seconds(gap.length(), show.rate)}"
      if not is_told {
        fail Fault {
          rule: "a gap isn't reported as it was",
          place: "{route.name} at tick {gap.first}",
        }
      }
    }

    (done, total) = (done + 1 + gaps.size, total + unlit)
  }

  if done != lines.size {
    fail Fault { rule: "it has a gap that never was", place: "the report" }
  }

  total
}

// Fails at the first broken rule. Returns how many ticks the routes are unlit for in all, since a
// rig that stayed dark would break none.
pub fn judge(show: Show, saved: Saved) -> Int {
  cues = cues_in(show, saved.cues)
  judge_frames(show, saved.frames, cues)
  judge_report(show, saved.report, cues)
}
