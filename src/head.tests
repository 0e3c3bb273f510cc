import random
import ./drawn_shows { odd_show }
import ./helpers { ordinary, show_of }
import ./poses { travel }

// The wall's foot is at a tilt of 68.2 degrees, to the east.
const walled = show_of("""
  lamp A at 0,0 {ordinary}
  dark Wall height 9 corners 20,-5 21,-5 21,5 20,5
  route R height 0
  0:00:00 0,0
  0:00:01 0,0
  """)
const wall = Darkness(walled.lamps[0], walled.areas)

fn head_at(pan: Int, tilt: Int) -> Head { Head(walled.lamps[0], wall, Pose { pan, tilt }) }

fn Head.obey(edit self, pan: Int, tilt: Int, subject: Size?) -> (Int, Int, Size?) {
  @step(Order { goal: Pose { pan, tilt }, subject })
  (@pose.pan, @pose.tilt, @subject)
}

test "it arrives, opens, follows, closes and only then moves on" {
  var lamp = head_at(0, 0)
  expect lamp.obey(500, 100, 7) == (360, 100, none)
  expect lamp.obey(500, 100, 7) == (500, 100, none)
  expect lamp.obey(500, 100, 7) == (500, 100, 7)
  expect lamp.obey(860, 340, 7) == (860, 340, 7)
  expect lamp.obey(0, 0, none) == (860, 340, none)
  expect lamp.obey(0, 0, none) == (500, 100, none)
}

test "an order that's too fast, for another route or into a protected area closes the shutter" {
  (pan, tilt, subject) = each((361, 6400, 0), (0, 6159, 0), (0, 6400, 1), (0, 6600, 0))
  var lamp = head_at(0, 6400)
  expect lamp.obey(0, 6400, 0) == (0, 6400, 0)
  expect lamp.obey(pan, tilt, subject) == (0, 6400, none)
}

test "it doesn't open in a protected area or at an end stop, and doesn't pass the stop" {
  var at_wall = head_at(0, 8000), at_stop = head_at(26_901, 0)
  expect at_wall.obey(0, 8000, 0) == (0, 8000, none)
  expect at_stop.obey(26_901, 0, 0) == (26_901, 0, none)
  expect at_stop.obey(30_000, 0, 0) == (27_000, 0, none)
}

type Pan = Int where -26_900 <= it <= 26_900
type Tilt = Int where -6000 <= it <= 6000

test "it takes exactly as long as the planner allows for" (from: (Pan, Tilt), to: (Pan, Tilt)) {
  var lamp = head_at(from.0, from.1)
  expect lamp.obey(from.0, from.1, 0).2 == 0
  for _ in 1..travel(lamp.lamp, lamp.pose, Pose { pan: to.0, tilt: to.1 }) {
    expect lamp.obey(to.0, to.1, 1).2 is none
  }

  expect lamp.obey(to.0, to.1, 1) == (to.0, to.1, 1)
}

type Pace = Int where -370 <= it <= 370

test "a glide goes exactly as far as single steps do" (
  start: (Pan, Tilt),
  pan: Pace,
  tilt: Pace,
  frames: u8,
) {
  var sweep = Sweep { pans: [0; batch_size], tilts: [0; batch_size] }
  for k in 0..batch_size {
    (sweep.pans[k], sweep.tilts[k]) = (i32(start.0 + k * pan), i32(start.1 + k * tilt))
  }

  count = Int(frames) % batch_size
  var gliding = head_at(start.0, start.1), stepping = head_at(start.0, start.1)
  _ = gliding.obey(start.0, start.1, 0)
  done = gliding.glide(sweep, count)
  for k in 0..=min(done + 1, count) {
    expect (stepping.obey(sweep.pans[k], sweep.tilts[k], 0).2 == 0) == (k <= done)
  }

  expect gliding.pose == stepping.pose
}

// Glides a lamp that's lit at the first pose through the others, and returns how many it ran.
fn Head.glide_through(edit self, poses: [Pose]) -> Int {
  var sweep = Sweep { pans: [0; batch_size], tilts: [0; batch_size] }
  for k, pose in poses {
    (sweep.pans[k], sweep.tilts[k]) = (i32(pose.pan), i32(pose.tilt))
  }

  @glide(sweep, poses.size - 1)
}

test "a glide refuses a move that starts near one area and ends near another, as a step does" {
  // The far edge of the pond is at a tilt of 59.7 degrees.
  pond = show_of("""
    lamp A at 0,0 {ordinary}
    dark Pond height 0 corners 10,-5 13.69,-5 13.69,5 10,5
    route R height 0
    0:00:00 0,0
    0:00:01 0,0
    """)
  darkness = Darkness(pond.lamps[0], walled.areas + pond.areas)
  (from, to) = (Pose { pan: 0, tilt: 6490 }, Pose { pan: 0, tilt: 6290 })
  var lamp = Head(pond.lamps[0], darkness, from)
  expect lamp.obey(from.pan, from.tilt, 0).2 == 0
  expect lamp.glide_through([from, to, to]) == 0
  expect lamp.obey(to.pan, to.tilt, 0).2 is none
}

// Poses that wander on from one, at a pace that's mostly within the lamp's, and sometimes changes.
fn wander(edit rng: random.Rng, lamp: Lamp, from: Pose) -> List<Pose> {
  var poses: List<Pose> = [from], pan = 0, tilt = 0
  slowness = [1, 4, 40][rng.below(3)]
  for k in 1..1 + rng.below(batch_size) {
    if k == 1 or rng.below(8) == 0 {
      pan = (rng.below(2 * lamp.pan.step + 3) - lamp.pan.step - 1) / slowness
      tilt = (rng.below(2 * lamp.tilt.step + 3) - lamp.tilt.step - 1) / slowness
    }

    poses.push(Pose { pan: poses[k - 1].pan + pan, tilt: poses[k - 1].tilt + tilt })
  }

  poses
}

test "one head's glides among many areas each go exactly as far as single steps do" (seed: u64) {
  show = odd_show(seed)
  (lamp, darkness) = (show.lamps[0], Darkness(show.lamps[0], show.areas))
  start = Pose { pan: lamp.pan.low, tilt: lamp.tilt.low }
  var rng = random.new(seed), gliding = Head(lamp, darkness, start)
  for _ in 0..60 {
    // It keeps its clearing while it's dark, and may light up again inside that or far from it.
    if gliding.subject is none or rng.below(8) == 0 {
      goal = Pose {
        pan: lamp.pan.low + rng.below(lamp.pan.high - lamp.pan.low),
        tilt: lamp.tilt.low + rng.below(lamp.tilt.high - lamp.tilt.low),
      }

      for _ in 0..1 + rng.below(30) { gliding.step(Order { goal, subject: none }) }
      gliding.step(Order { goal: gliding.pose, subject: 0 })
      if gliding.subject is none { continue }
    }

    poses = wander(edit rng, lamp, gliding.pose)
    var stepping = Head(lamp, darkness, gliding.pose)
    done = gliding.glide_through(poses)
    for k, goal in poses.first_items(done + 2) {
      stepping.step(Order { goal, subject: 0 })
      expect (stepping.subject == 0) == (k <= done)
    }

    expect gliding.pose == stepping.pose
  }
}
