// These read the frames back from the file, and judge them by floating point.
import random
import ./darkness { darkness_by_lamp }
import ./drawn_shows { Kind, any_show, odd_show, random_show, straight_walk, wide_show }
import ./frames { Reader }
import ./helpers { every_tick, laps, no_flip, no_steps, performed, planned, run_rig, show_of }
import ./plain_rig { perform_by_frame }
import ./report { cues_csv, summary }
import /test/judge { Fault, Saved, judge }

// Runs a show by a schedule, and returns what would be saved too.
fn saved_for(
  show: Show,
  schedule: Schedule,
  page_size: Int = usual_page_size,
) -> (Saved, Performance) {
  (frames, performance) = run_rig(show, schedule, [], page_size)
  report = summary(show, darkness_by_lamp(show), performance)
  (Saved { frames, cues: cues_csv(show, performance.cues), report }, performance)
}

// The same, and expects it to keep every rule.
fn checked_performance(
  show: Show,
  schedule: Schedule,
  page_size: Int = usual_page_size,
) -> Performance {
  (saved, performance) = saved_for(show, schedule, page_size)
  expect judge(show, saved) == performance.gaps.sum(gaps => gaps.sum(gap => gap.length()))
  performance
}

// A cue for each stint, in order of their lamps.
fn cues_for(schedule: Schedule) -> List<Cue> {
  schedule.by_lamp
    .flat_map(stints => stints)
    .map(stint => Cue { lamp: stint.lamp, route: stint.route, span: stint.span() })
}

test "the frames of any show keep every rule" (seed: u64) {
  show = any_show(each(Kind.all), seed)
  _ = checked_performance(show, planned(show))
}

test "they keep every rule in short pages too, by a plan that knows of no dark areas" (
  seed: u64,
  size: u8,
) {
  show = each(odd_show(seed), wide_show(seed))
  _ = checked_performance(show, planned(Show { ..show, areas: [] }), 1 + 8 * Int(size))
}

test "the lamps do all that was planned" (seed: u64) {
  show = any_show(each(Kind.all), seed)
  expect performed(show).cues.sorted_by(cue => cue.lamp) == cues_for(planned(show))
}

test "a plan from simple searches keeps every rule, and the lamps do all of it" (seed: u64) {
  show = any_show(each(Kind.all), seed)
  schedule = planned(show, no_steps)
  expect checked_performance(show, schedule).cues.sorted_by(cue => cue.lamp) == cues_for(schedule)
}

test "a lone lamp's unwinding is reported, and a second lamp removes it" {
  alone = show_of("lamp A at 0,0 {no_flip}\nroute R height 0\n{laps(1)}")

  // From a pan of 268.6 back to -27.7 is 83 frames at 3.6 degrees each, and the shutter takes 2.
  expect performed(alone).gaps == [[Span { first: 372, last: 457 }]]

  pair = show_of("lamp A at 0,0 {no_flip}\nlamp B at 1,1 {no_flip}\nroute R height 0\n{laps(2)}")
  expect checked_performance(pair, planned(pair)).gaps == [[]]
}

test "a plan that was made without a protected area still can't light it" {
  text = "lamp A at 0,0 {no_flip}\nroute R height 0\n0:00:00 20,-10\n0:00:10 20,10"
  careless = show_of(text)
  show = show_of("{text}\ndark D height 0 corners 19,-1 21,-1 21,1 19,1")
  expect checked_performance(show, planned(careless)).gaps[0][0].first == 98
}

test "pages of any size give the plain rig's frames, even for an unsafe plan" (
  seed: u64,
  size: u8,
  is_careless: Bool,
) {
  show = each(odd_show(seed), any_show(:underneath, seed))
  known = if is_careless { Show { ..show, areas: [] } } else { show }
  schedule = planned(known)
  watched = every_tick(show).filter(tick => tick % 7 == 0)
  (frames, performance) = run_rig(show, schedule, watched, 1 + 8 * Int(size))
  expect (frames, performance.cues)
    == perform_by_frame(show, darkness_by_lamp(show), schedule.by_lamp)

  var samples = List.filled(show.lamps.size, List<(Int, Setting)>())
  Reader(frames).play((tick, frame) => {
    for lamp, setting in frame {
      has_changed = setting.is_open != (samples[lamp].last()?.1.is_open else false)
      if has_changed or watched.has(tick) { samples[lamp].push((tick, setting)) }
    }
  })

  expect performance.samples.map(kept => kept.map(sample => (Int(sample.tick), sample.setting())))
    == samples
}

// A narrow beam follows a walker past the middle of a long wall, well away from its edges.
const past_a_wall = """
  lamp A at 0,0 height 8 facing 0 pan -90..90 speed 90 tilt 0..120 speed 60 beam 0.5
  route R height 5
  0:00:00 20,3
  0:00:02 20,4

  """

test "the judge notices a narrow beam on the middle of a wall, and one that jumps a post" {
  (saved, _) = saved_for(show_of(past_a_wall), planned(show_of(past_a_wall)))
  expect judge(show_of(past_a_wall), saved) == 0
  walled = show_of("{past_a_wall}dark Wall height 30 corners 25,-40 26,-40 26,40 25,40")
  expect judge(walled, saved) fails Fault { rule: "it lights a dark area", place: "A at tick 0" }

  text = "rate 1\n{past_a_wall.replace("20,4", "20,23")}"
  posted = show_of("{text}dark Post height 30 corners 30,10 30.1,10 30,10.1")
  expect judge(posted, saved_for(show_of(text), planned(show_of(text))).0) fails Fault {
    rule: "it lights a dark area",
    place: "A at tick 1",
  }
}

test "the judge notices each other broken rule" {
  text = "lamp A at 0,0 {no_flip}\nroute R height 0\n{laps(1)}"
  (show, saved) = (show_of(text), saved_for(show_of(text), planned(show_of(text))).0)
  expect judge(show, saved) == 85
  for (from, to, broken) in [
    ("-270..270", "-270..269", "it's out of range"),
    ("speed 90", "speed 89", "it's too fast"),
    ("facing 0", "facing 0.1", "it misses its walker"),
    ("beam 6", "beam 6 reach 12", "its walker is out of reach"),
  ] {
    expect judge(show_of(text.replace(from, to)), saved) fails Fault(fault) and fault.rule == broken
  }

  for (from, to) in [
    ("14.880", "14.840"),
    ("(3.400", "(3.440"),
    ("unlit for 3.4", "unlit for 3.5"),
  ] {
    expect judge(show, Saved { ..saved, report: saved.report.replace(from, to) }) fails Fault(_)
  }

  expect judge(show, Saved { ..saved, cues: saved.cues.replace("14.880", "14.920") }) fails Fault {
    rule: "its shutter and its cues differ",
    ..,
  }
}

test "a walker may pass within a millimetre of a lamp, where any aim is as good as another" {
  show = odd_show(1804)
  _ = checked_performance(show, planned(show))
}

test "whoever passes straight under a lamp stays lit, however slow its pan" (
  seed: u64,
  is_narrow: Bool,
) {
  var rng = random.new(seed)
  var show = show_of("""
    rate {[10, 25, 44, 100][rng.below(4)]}
    lamp A at {rng.below(90)},-3.217 height {6 + rng.below(20)} facing 0 pan -270..270 speed {[1, 10, 90, 1000][rng.below(4)]} tilt -125..125 speed 60 beam 10
    route W height 1.5
    0:00:00 0,0
    0:00:01 0,0
    """)
  waypoints = straight_walk(edit rng, show.lamps[0].at, show.rate)
  (from, to) = (waypoints[0], waypoints[waypoints.size - 1])
  if 2 * (to.tick - from.tick) < show.rate { return }
  show.routes[0].waypoints = waypoints

  // A narrow pan has a degree to spare on each side of the walk.
  if is_narrow {
    bearing = F64(to.at.y - from.at.y).atan2(F64(to.at.x - from.at.x)).to_degrees()
    edit lamp = show.lamps[0]
    lamp.facing = (bearing * 100.0).to_int_clamped(-18_000, 18_000)
    (lamp.pan.low, lamp.pan.high) = (-200, 200)
  }

  performance = checked_performance(show, planned(show))
  expect performance.gaps == [[]] and performance.cues.size == 1
}

test "a straight track stays lit though a rounded waypoint is just short of the lamp" {
  show = show_of("""
    rate 44
    lamp A at 0,0 height 8 facing 0 pan -270..270 speed 90 tilt -125..125 speed 60 beam 10
    route W height 1.5
    0:00:00 -0.307,-0.044
    0:00:01 -0.01,-0.001
    0:00:02 0.287,0.041
    """)
  expect checked_performance(show, planned(show)).gaps == [[]]
}
