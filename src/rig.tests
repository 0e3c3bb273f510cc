// These read the frames back from the file, and judge them by floating point.
import ./darkness { darkness_by_lamp }
import ./frames { Reader, Setting }
import ./helpers {
  degrees_off_beam, every_tick, laps, no_flip, odd_show, performed, random_show, show_of,
}
import ./plain_rig { perform_by_frame }
import ./plan { plan }
import ./poses { Pose }
import ./show { Lamp, Route }

fn pose_of(setting: Setting) -> Pose { Pose { pan: setting.pan, tilt: setting.tilt } }

fn expect_on_walker(lamp: Lamp, pose: Pose, route: Route, tick: Int) {
  next = route.waypoints.find_where(waypoint => waypoint.tick >= tick)
    else panic("lit after the route has ended")
  (from, to) = (route.waypoints[max(next, 1) - 1], route.waypoints[max(next, 1)])
  part = F64(tick - from.tick) / F64(to.tick - from.tick)
  x = F64(from.at.x) + F64(to.at.x - from.at.x) * part
  y = F64(from.at.y) + F64(to.at.y - from.at.y) * part
  distance = (x - F64(lamp.at.x)).hypot(y - F64(lamp.at.y)).hypot(F64(route.height - lamp.height))

  // Positions are rounded to a millimetre, and angles to a hundredth of a degree.
  miss = degrees_off_beam(lamp, pose, x, y, F64(route.height)).to_radians() * distance
  expect part >= 0.0 and miss <= 1.5 + distance * F64(0.01).to_radians()
  if lamp.reach is some(reach) { expect distance <= F64(reach) + 1.5 }
}

// Tries the corners of each area, the middles of its sides and the same at its top.
fn expect_areas_dark(show: Show, lamp: Lamp, pose: Pose) {
  for area in show.areas {
    for index, from in area.corners {
      for to in area.corners[index..] {
        for z in [0.0, F64(area.height)] {
          (x, y) = (F64(from.x + to.x) / 2.0, F64(from.y + to.y) / 2.0)
          if (x, y, z) == (F64(lamp.at.x), F64(lamp.at.y), F64(lamp.height)) { continue }
          expect degrees_off_beam(lamp, pose, x, y, z) > F64(lamp.beam) / 200.0
        }
      }
    }
  }
}

fn expect_safe_move(show: Show, lamp: Lamp, before: Setting, now: Setting) {
  expect lamp.pan.low <= now.pan <= lamp.pan.high and lamp.tilt.low <= now.tilt <= lamp.tilt.high
  expect (now.pan - before.pan).abs() <= lamp.pan.step
  expect (now.tilt - before.tilt).abs() <= lamp.tilt.step
  if now.is_open != before.is_open { expect pose_of(now) == pose_of(before) }
  if not now.is_open { return }

  expect lamp.pan.low < now.pan < lamp.pan.high and lamp.tilt.low < now.tilt < lamp.tilt.high
  for pose in [
    pose_of(now),
    Pose { pan: (now.pan + before.pan) / 2, tilt: (now.tilt + before.tilt) / 2 },
    Pose { pan: now.pan, tilt: before.tilt },
    Pose { pan: before.pan, tilt: now.tilt },
  ] {
    expect_areas_dark(show, lamp, pose)
  }
}

// Returns the frames file too.
fn Rig.recorded(self) -> (List<u8>, Performance) {
  var frames = List<u8>()
  performance = @perform(bytes => frames.extend(bytes))
  (frames, performance)
}

// Runs a show by the plan for `known`, and expects it to keep every rule.
fn checked_performance(show: Show, known: Show) -> Performance {
  (darkness, schedule) = (darkness_by_lamp(show), plan(known, darkness_by_lamp(known)))
  (frames, performance) = Rig { show, darkness, schedule, watched: [] }.recorded()
  var played = List<(Int, List<Setting>)>()
  Reader(frames).play((tick, frame) => played.push((tick, copy frame)))
  expect not played[0].1.any(setting => setting.is_open)
  expect not played[played.size - 1].1.any(setting => setting.is_open)
  for i in 1..played.size {
    (tick, frame) = played[i]
    var lit = List<Size>()  // The routes that were lit all the way from the frame before.
    for index, lamp in show.lamps {
      (before, now) = (played[i - 1].1[index], frame[index])
      expect_safe_move(show, lamp, before, now)
      spells = performance.spells.filter(spell => spell.lamp == index and spell.span.has(tick))
      expect spells.size == Int(now.is_open)
      for spell in spells {
        expect_on_walker(lamp, pose_of(now), show.routes[spell.route], tick)
        expect before.is_open == spell.span.has(tick - 1)
        if before.is_open { lit.push(spell.route) }
      }
    }

    for index, route in show.routes {
      is_walking = route.span().first < tick <= route.span().last
      reports = performance.gaps[index].count(gap => gap.first < tick <= gap.last)
      expect reports == Int(is_walking and not lit.has(index))
    }
  }

  performance
}

test "the frames of any show keep every rule" (seed: u64) {
  show = random_show(seed)
  _ = checked_performance(show, show)
}

test "the lamps do all that was planned" (seed: u64) {
  show = random_show(seed)
  planned = plan(show, darkness_by_lamp(show)).by_lamp.flat_map(stints => stints)
  expect performed(show).spells.sorted_by(spell => spell.lamp)
    == planned.map(stint => Spell { lamp: stint.lamp, route: stint.route, span: stint.span() })
}

test "a lone lamp's unwinding is reported, and a second lamp removes it" {
  alone = show_of("lamp A at 0,0 {no_flip}\nroute R height 0\n{laps(1)}")

  // From a pan of 268.6 back to -27.7 is 83 frames at 3.6 degrees each, and the shutter takes 2.
  expect performed(alone).gaps == [[Span { first: 372, last: 457 }]]

  pair = show_of("lamp A at 0,0 {no_flip}\nlamp B at 1,1 {no_flip}\nroute R height 0\n{laps(2)}")
  expect checked_performance(pair, pair).gaps == [[]]
}

test "a plan that was made without a protected area still can't light it" {
  text = "lamp A at 0,0 {no_flip}\nroute R height 0\n0:00:00 20,-10\n0:00:10 20,10"
  careless = show_of(text)
  show = show_of("{text}\ndark D height 0 corners 19,-1 21,-1 21,1 19,1")
  expect checked_performance(show, careless).gaps[0][0].first == 98
}

test "pages of any size give the plain rig's frames, even for an unsafe plan" (
  seed: u64,
  size: u8,
  is_careless: Bool,
) {
  show = odd_show(seed)
  known = if is_careless { Show { ..show, areas: [] } } else { show }
  (schedule, darkness) = (plan(known, darkness_by_lamp(known)), darkness_by_lamp(show))
  watched = every_tick(show).filter(tick => tick % 7 == 0)
  (frames, performance) =
    Rig { show, darkness, schedule, watched, page_size: 1 + 8 * Int(size) }.recorded()
  expect (frames, performance.spells) == perform_by_frame(show, darkness, schedule.by_lamp)

  var samples = List.filled(show.lamps.size, List<(Int, Setting)>())
  Reader(frames).play((tick, frame) => {
    for lamp, setting in frame {
      has_changed = setting.is_open != (samples[lamp].last()?.1.is_open else false)
      if has_changed or watched.has(tick) { samples[lamp].push((tick, setting)) }
    }
  })

  expect performance.samples.map(kept => kept.map(sample => (Int(sample.tick), sample.setting())))
    == samples
}
