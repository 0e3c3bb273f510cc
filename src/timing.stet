// How soon a lamp can join a run, and how late it can leave one.
//
// Along a run the pose moves by at most a step in each frame. So a lamp that can join a run at one
// tick can join it at any later one, and likewise for leaving it earlier. That allows a search by
// halves, and means that any stretch of an opening is free too.
import ./poses { Pose, shutter_frames, travel }
import ./rows { floats, greater, lesser }
import ./runs { Runs }
import ./show { Show, Span }
import ./sketch { Rough, Scenes }

// A move in the dark between a run and a fixed pose, at which the lamp is lit at `tick`. Timing it
// finds the fewest frames in low..high that are enough, or `high` if none is.
pub type Move {
  run: Size,
  tick: i32,
  direction: i32,  // 1 if the run comes after the pose, and -1 if it comes before.
  pan: i32,
  tilt: i32,
  low: i32,
  high: i32,
  frames: i32 = 0,  // A guess, until it has been timed.
}

// To join the run at the first tick of `within` that it can. It gets there just after, if there's
// none. `rest` is the lamp's longest travel, and `within` starts less than that after `tick`.
pub inline fn Move.joining(run: Size, within: Span, tick: Int, pose: Pose, rest: Int) -> Move {
  (low, high) = (i32(within.first - tick), i32(min(within.last + 1 - tick, rest)))
  Move { run, tick: i32(tick), direction: 1, pan: i32(pose.pan), tilt: i32(pose.tilt), low, high }
}

// The same, backward in time.
pub inline fn Move.leaving(run: Size, within: Span, tick: Int, pose: Pose, rest: Int) -> Move {
  (low, high) = (i32(tick - within.last), i32(min(tick + 1 - within.first, rest)))
  Move { run, tick: i32(tick), direction: -1, pan: i32(pose.pan), tilt: i32(pose.tilt), low, high }
}

inline fn Move.tick_after(self, frames: i32) -> Int { Int(@tick) + Int(@direction) * Int(frames) }

// The tick at which the lamp joins or leaves the run.
pub inline fn Move.tick_on_run(self) -> Int { @tick_after(@frames) }

pub inline fn Move.is_joining(self) -> Bool { @direction > 0 }

// Guesses from the run's anchor.
inline fn Move.guess(edit self, show: Show, runs: Runs) {
  turn = runs.anchor(@run, @tick_after(@low)) - Int(@pan)
  @frames = max(i32(u32(turn.abs()) / u32(show.lamps[runs.all[@run].lamp].pan.step)), @low)
}

// Searches by halves with the exact poses, after trying the two sides of the guess.
fn Move.search(edit self, show: Show, runs: Runs, fixed: Pose) {
  lamp = show.lamps[runs.all[@run].lamp]
  var low = @low, high = @high, tries = 0
  while low < high {
    middle = if tries < 3 { @frames.clamp(low, high - 1) } else { low + (high - low) / 2 }
    is_enough = travel(lamp, fixed, runs.pose(show, @run, @tick_after(middle))) <= middle
    if is_enough { high = middle } else { low = middle + 1 }
    tries += 1
  }

  @frames = low
}

// Moves side by side, each with its scene after `probe` frames.
type Batch<n> {
  scenes: Scenes<n>,
  fixed: Rough<n>,
  pan_step: [i32; n] = [1; n],
  tilt_step: [i32; n] = [1; n],
  direction: [i32; n] = [0; n],
  low: [i32; n] = [0; n],
  high: [i32; n] = [0; n],
  probe: [i32; n] = [0; n],
}

inline fn Batch.new<n>() -> Batch<n> {
  Batch { scenes: Scenes.new<n>(), fixed: Rough { pan: [0.0; n], tilt: [0.0; n], blur: [0.0; n] } }
}

inline fn Batch.set<n>(edit self, k: Size, show: Show, runs: Runs, move: Move) {
  (lamp, probe) = (show.lamps[runs.all[move.run].lamp], min(move.frames, move.high - 1))
  @scenes.set(k, show, runs, move.run, move.tick_after(probe))
  (@fixed.pan[k], @fixed.tilt[k]) = (F32(move.pan), F32(move.tilt))
  (@pan_step[k], @tilt_step[k]) = (i32(lamp.pan.step), i32(lamp.tilt.step))
  (@direction[k], @low[k], @high[k], @probe[k]) = (move.direction, move.low, move.high, probe)
}

// Like `travel`, but not rounded up. It errs high by the blur if `side` is 1, and low if it's -1.
inline fn Batch.travel<n>(self, to: Rough<n>, side: F32) -> [F32; n] {
  floats<n>(k => {
    extra = if side == 0.0 { 0.0 } else { side * (to.blur[k] + @fixed.blur[k]) }
    pan = ((to.pan[k] - @fixed.pan[k]).abs() + extra) * (1.0 / F32(@pan_step[k]))
    tilt = ((to.tilt[k] - @fixed.tilt[k]).abs() + extra) * (1.0 / F32(@tilt_step[k]))
    greater(pan, tilt) + F32(shutter_frames)
  })
}

inline fn Batch.frames_to<n>(self, to: Rough<n>) -> [F32; n] {
  frames = @travel(to, 0.0)
  floats<n>(k => lesser(greater(frames[k].ceil(), F32(@low[k])), F32(@high[k])))
}

inline fn Batch.ticks<n>(self, frames: [F32; n], less: F32) -> [F32; n] {
  floats<n>(k => (frames[k] - (F32(@probe[k]) + less)) * F32(@direction[k]))
}

// Returns each move's frames, and 1 if that's sure or 0 if it's only a better guess.
inline fn Batch.estimate<n>(self) -> ([i32; n], [i32; n]) {
  sketch = @scenes.sketch()
  frames = @frames_to(sketch.after(@ticks(@frames_to(sketch.pose), 0.0)))
  at_most = @travel(sketch.after(@ticks(frames, 0.0)), 1.0)
  sooner_at_least = @travel(sketch.after(@ticks(frames, 1.0)), -1.0)
  var found = [i32(0); n], sure = [i32(0); n]
  for k in 0..n {
    is_enough = (frames[k] == F32(@high[k])) | (at_most[k] <= frames[k])
    is_needed = (frames[k] == F32(@low[k])) | (sooner_at_least[k] > frames[k] - 1.0)
    found[k] = i32(frames[k].to_int_clamped(0, 1 << 24))
    sure[k] = i32(is_enough & is_needed)
  }

  (found, sure)
}

const lanes = 16
const estimates = 3

// Times each of the moves.
pub simd fn time_moves(show: Show, runs: Runs, edit moves: [Move]) {
  for edit move in moves { move.guess(show, runs) }
  var batch = Batch.new<lanes>(), unsure = List.filled_by(moves.size, index => index)
  for _ in 0..estimates {
    var kept = 0
    for start in 0..unsure.size by lanes {
      count = min(unsure.size - start, lanes)
      for k in 0..count { batch.set(k, show, runs, moves[unsure[start + k]]) }
      (frames, sure) = batch.estimate()
      for k in 0..count {
        index = unsure[start + k]
        moves[index].frames = frames[k]
        unsure[kept] = index
        kept += 1 - Int(sure[k])
      }
    }

    unsure.truncate(kept)
  }

  for index in unsure {
    edit move = moves[index]
    move.search(show, runs, Pose { pan: move.pan, tilt: move.tilt })
  }
}

// Times one move, whose fixed pose is only worked out exactly if that's needed.
inline fn Move.time(edit self, show: Show, runs: Runs, fixed: Rough<1>, exact: fn() -> Pose) {
  @guess(show, runs)
  var batch = Batch.new<1>()
  for _ in 0..estimates {
    batch.set(0, show, runs, self)
    batch.fixed = fixed
    (frames, sure) = batch.estimate()
    @frames = frames[0]
    if sure[0] == 1 { return }
  }

  @search(show, runs, exact())
}

// Times `Move.joining` for a lamp that was last lit on `left`, which is one of the same route's
// runs.
pub fn earliest_return(
  show: Show,
  runs: Runs,
  run: Size,
  within: Span,
  tick: Int,
  left: Size,
  rest: Int,
) -> Int {
  var move = Move.joining(run, within, tick, Pose { pan: runs.anchor(left, tick), tilt: 0 }, rest)
  var scenes = Scenes.new<1>()
  scenes.set(0, show, runs, left, tick)
  move.time(show, runs, scenes.sketch().after([0.0]), () => runs.pose(show, left, tick))
  move.tick_on_run()
}

// Times `Move.leaving`, for any `within` that starts before the tick.
pub fn latest_end(
  show: Show,
  runs: Runs,
  run: Size,
  within: Span,
  tick: Int,
  pose: Pose,
  rest: Int,
) -> Int {
  if within.last + rest <= tick { return within.last }
  var move = Move.leaving(run, Span { ..within, last: min(within.last, tick) }, tick, pose, rest)
  move.time(
    show,
    runs,
    Rough { pan: [F32(pose.pan)], tilt: [F32(pose.tilt)], blur: [0.0] },
    () => pose,
  )
  move.tick_on_run()
}
