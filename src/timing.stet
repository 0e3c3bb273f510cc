// How soon a lamp can join a run, and how late it can leave one.
//
// Along a run the pose moves by at most a step in each frame. So a lamp that can join a run at one
// tick can join it at any later one, and likewise for leaving it earlier. That allows a search by
// halves, and means that any part of an opening is free too.
import ./poses { Pose, shutter_frames, travel }
import ./runs { Runs }
import ./show { Show, Span }
import ./sketch { Rough, Sketch }

// A move in the dark between a run and a fixed pose, at which the lamp is lit at `tick`. It's asked
// for the fewest frames in low..high that are enough, and the answer is `high` if none is.
data Move {
  run: Size,
  tick: Int,
  direction: Int,  // 1 if the run comes after the pose, and -1 if it comes before.
  low: Int,
  high: Int,
}

inline fn Move.tick_on_run(self, frames: Int) -> Int { @tick + @direction * frames }

inline fn greater(a: F64, b: F64) -> F64 {
  if a > b { a } else { b }
}

// The frames that each motor takes to turn by one unit.
data Slowness { pan: F64, tilt: F64 }

// Like `travel`, but not rounded up, and with each motor turning by `extra` more.
inline fn Slowness.travel(self, from: Rough, to: Rough, extra: F64) -> F64 {
  pan = ((to.pan - from.pan).abs() + extra).mul_add(@pan, F64(shutter_frames))
  greater(pan, ((to.tilt - from.tilt).abs() + extra).mul_add(@tilt, F64(shutter_frames)))
}

inline fn Move.rounded_up(self, frames: F64) -> Int {
  min(max(frames.ceil().to_int_clamped(0, 1 << 30), @low), @high)
}

// Returns an answer, and whether it's sure.
fn Move.estimate(self, show: Show, runs: Runs, fixed: Rough) -> (Int, Bool) {
  lamp = show.lamps[runs.all[@run].lamp]
  slowness = Slowness { pan: 1.0 / F64(lamp.pan.step), tilt: 1.0 / F64(lamp.tilt.step) }
  var frames =
    @rounded_up((F64(runs.anchor(@run, @tick_on_run(@low))) - fixed.pan).abs() * slowness.pan)
  for _ in 0..3 {
    probe = min(frames, @high - 1)
    sketch = Sketch(show, runs, @run, @tick_on_run(probe))
    frames = @rounded_up(slowness.travel(fixed, sketch.pose, 0.0))
    frames = @rounded_up(slowness.travel(fixed, sketch.at(@tick_on_run(frames)), 0.0))
    (there, sooner) = (sketch.at(@tick_on_run(frames)), sketch.at(@tick_on_run(frames - 1)))
    is_enough =
      (frames == @high) | (slowness.travel(fixed, there, there.blur + fixed.blur) <= F64(frames))
    is_needed = (frames == @low)
      | (slowness.travel(fixed, sooner, -sooner.blur - fixed.blur) > F64(frames - 1))
    if is_enough & is_needed { return (frames, true) }
    if (frames - probe).abs() <= 1 { break }
  }

  (frames, false)
}

// Searches by halves with the exact poses, after trying the two sides of a guess.
fn Move.search(self, show: Show, runs: Runs, fixed: Pose, guess: Int) -> Int {
  lamp = show.lamps[runs.all[@run].lamp]
  var low = @low, high = @high, tries = 0
  while low < high {
    middle = if tries < 3 { guess.clamp(low, high - 1) } else { low + (high - low) / 2 }
    is_enough = travel(lamp, fixed, runs.pose(show, @run, @tick_on_run(middle))) <= middle
    if is_enough { high = middle } else { low = middle + 1 }
    tries += 1
  }

  low
}

// The fixed pose is only worked out as far as it's needed.
inline fn Move.frames(
  self,
  show: Show,
  runs: Runs,
  rough: fn() -> Rough,
  exact: fn() -> Pose,
) -> Int {
  (lamp, turning) = (show.lamps[runs.all[@run].lamp], @low - shutter_frames)
  is_rested = turning * lamp.pan.step >= lamp.pan.high - lamp.pan.low
    and turning * lamp.tilt.step >= lamp.tilt.high - lamp.tilt.low
  if @low >= @high or is_rested { return @low }
  (frames, is_sure) = @estimate(show, runs, rough())
  if is_sure { frames } else { @search(show, runs, exact(), frames) }
}

fn sharp(pose: Pose) -> Rough {
  Rough { pan: F64(pose.pan), tilt: F64(pose.tilt), blur: 0.0 }
}

fn joining(run: Size, within: Span, left_at: Int) -> Move {
  Move {
    run,
    tick: left_at,
    direction: 1,
    low: max(within.first - left_at, 0),
    high: within.last + 1 - left_at,
  }
}

// Returns the first tick of `within` at which a lamp can be lit on the run, if it was last lit at
// this tick and pose. It's past the end of `within` if there's none.
pub fn earliest_start(
  show: Show,
  runs: Runs,
  run: Size,
  within: Span,
  left_at: Int,
  left: Pose,
) -> Int {
  left_at + joining(run, within, left_at).frames(show, runs, () => sharp(left), () => left)
}

// The same, for a lamp that was last lit on one of the same route's runs.
pub fn earliest_return(
  show: Show,
  runs: Runs,
  run: Size,
  within: Span,
  left_at: Int,
  left: Size,
) -> Int {
  left_at + joining(run, within, left_at).frames(
    show,
    runs,
    () => Sketch(show, runs, left, left_at).at(left_at),
    () => runs.pose(show, left, left_at),
  )
}

// Returns the last tick of `within` at which a lamp can leave the run, to be lit again at this tick
// and pose. It's before the start of `within` if there's none.
pub fn latest_end(show: Show, runs: Runs, run: Size, within: Span, due_at: Int, due: Pose) -> Int {
  move = Move {
    run,
    tick: due_at,
    direction: -1,
    low: max(due_at - within.last, 0),
    high: due_at + 1 - within.first,
  }

  due_at - move.frames(show, runs, () => sharp(due), () => due)
}
