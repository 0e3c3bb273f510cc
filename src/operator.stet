// Takes one lamp through a page of frames, as its stints say.
part proofs/operator

import masks { bitmask_x32, first_set_bit }
import ./aiming { aim_along, aim_ticks }
import ./angles { batch_moves, batch_size, changes, full_turn, half_turn, quarter_turn }
import ./darkness { Darkness }
import ./diary { Stint }
import ./frames { History, Setting }
import ./head { Head, Order, Stance, Sweep, is_safe, is_safe_move, is_safe_run }
import ./pages { Page, lit_settings, repeated }
import ./plan { Schedule }
import ./poses { Pose, anchored, follow }
import ./show { Angle, Axis, Lamp, Route, Show, Span }
import ./cues { Switch, are_switches_of, no_switch_is_needed, one_switch_is_needed }

// All that a lamp carries from one page to the next.
pub data State { pose: Pose, subject: Size?, history: History }

pub fn State.stance(self) -> Stance { Stance { pose: @pose, subject: @subject } }

// Whether a track has just these stances, apart from the first, which is from the frame before it.
pub spec fn is_track_of(track: [Setting], stances: [Stance]) -> Bool {
  track.size == stances.size + 1 and every i in 1..stances.size {
    track[i + 1].pan == stances[i].pose.pan
      and track[i + 1].tilt == stances[i].pose.tilt
      and track[i + 1].is_open == (stances[i].subject is not none)
  }
}

fn setting_of(pose: Pose, subject: Size?) -> Setting {
  Setting { pan: pose.pan, tilt: pose.tilt, is_open: subject is not none }
}

fn toward(axis: Axis, from: Int, goal: Int, frames: Int) -> Int {
  from + (goal - from).clamp(-frames * axis.step, frames * axis.step)
}

// Where a lamp is at a tick, and whom it lights, if it has done all that it was told. It starts
// where it's first needed, or else in the middle of its range.
fn as_planned(show: Show, schedule: Schedule, index: Size, tick: Int) -> (Pose, Size?) {
  (lamp, stints, marks) = (show.lamps[index], schedule.by_lamp[index], schedule.marks[index])
  begun = stints.partition_point(stint => stint.span().first <= tick)
  stint = stints.get(begun - 1) else {
    middle = Pose {
      pan: (lamp.pan.low + lamp.pan.high) / 2,
      tilt: (lamp.tilt.low + lamp.tilt.high) / 2,
    }

    return (stints.first()?.first.pose() else middle, none)
  }

  if tick <= stint.span().last {
    (route, mark) =
      (show.routes[stint.route], marks[marks.partition_point(mark => mark.tick <= tick) - 1])
    return (anchored(lamp, mark.anchor, aim_along(lamp, route, tick)), stint.route)
  }

  (goal, frames) =
    (stints.get(begun)?.first.pose() else stint.last.pose(), tick - stint.span().last - 1)
  pan = toward(lamp.pan, stint.last.pose().pan, goal.pan, frames)
  (Pose { pan, tilt: toward(lamp.tilt, stint.last.pose().tilt, goal.tilt, frames) }, none)
}

// The state that the schedule expects a lamp to be in just before this tick.
pub fn expected_state(show: Show, schedule: Schedule, lamp: Size, tick: Int) -> State {
  (pose, subject) = as_planned(show, schedule, lamp, tick - 1)
  before = as_planned(show, schedule, lamp, tick - 2)
  State {
    pose,
    subject,
    history: History { latest: setting_of(pose, subject), before: setting_of(before.0, before.1) },
  }
}

// A lamp's setting at one tick.
pub data Sample { tick: i32, pan: i32, tilt: i32, is_open: Bool }

pub fn Sample.setting(self) -> Setting { Setting { pan: @pan, tilt: @tilt, is_open: @is_open } }

// What's kept of a lamp's frames.
pub data Trace {
  samples: List<Sample> = [],  // At each tick that's watched, and each change of the shutter.
  switches: List<Switch> = [],
  stances: ProofOnly<List<Stance>>,  // The one that it started from, and then one for each tick.
}

pub fn Trace.new(start: Stance) -> Trace { Trace { stances: proof_only([start]) } }

// Whether a trace is made of two others, the second of which starts from where the first ends.
pub spec fn is_joined(whole: Trace, first: Trace, second: Trace) -> Bool {
  second.stances.size > 0
    and whole.stances == first.stances + second.stances[1..]
    and whole.switches == first.switches + second.switches
}

pub fn Trace.append(edit self, next: Trace) {
  proved require next.stances.size > 0
  claim is_joined(self, old self, next)

  @samples.extend(next.samples)
  @switches.extend(next.switches)
  @stances = proof_only(@stances + next.stances[1..])
}

pub type Operator {
  pub readonly lamp: Size,
  pub readonly head: Head,
  pub readonly span: Span,  // The page's ticks.
  pub readonly tick: Int,   // The next to run.
  watched: [Int],           // From that tick on, in order.
  pub readonly trace: Trace,
}

// Whether the head has kept every rule so far, and the page has all that it did.
pub spec fn Operator.is_in_step(self, page: Page) -> Bool {
  @span.first <= @tick <= @span.last + 1
    and page.frames == @span.length() + 1
    and @lamp < page.tracks.size
    and @trace.stances.size == @tick - @span.first + 1
    and @trace.stances[@tick - @span.first] == @head.stance()
    and is_safe_run(@head.lamp, @head.darkness, @trace.stances)
    and is_track_of(page.tracks[@lamp], @trace.stances)
    and are_switches_of(@trace.switches, @trace.stances, @span.first)
}

// Whether it's still in step, and has only added to what it had done before.
pub spec fn Operator.carries_on(self, page: Page, before: Operator, page_before: Page) -> Bool {
  @is_in_step(page)
    and @lamp == before.lamp
    and @span == before.span
    and @tick >= before.tick
    and @head.lamp == before.head.lamp
    and identical(@head.darkness, before.head.darkness)
    and before.trace.stances.size > 0
    and @trace.stances[0] == before.trace.stances[0]
    and page.tracks.size == page_before.tracks.size
    and (every lamp, track in page_before.tracks { lamp == @lamp or page.tracks[lamp] == track })
    and page_before.tracks[@lamp].size >= 2
    and page.tracks[@lamp][0] == page_before.tracks[@lamp][0]
    and page.tracks[@lamp][1] == page_before.tracks[@lamp][1]
}

// The head decides for itself whether it may be lit in this state, and takes up any that a head
// has been in.
pub fn Operator.new(
  show: Show,
  darkness: [Darkness],
  lamp: Size,
  state: State,
  span: Span,
  watched: [Int],
) -> Operator {
  claim result.lamp == lamp and result.span == span and result.tick == span.first
  claim result.head.lamp == show.lamps[lamp] and identical(result.head.darkness, darkness[lamp])
  claim result.trace.stances == [result.head.stance()] and result.trace.switches == []
  claim if state.subject is none or is_safe(show.lamps[lamp], darkness[lamp], state.stance()) {
    result.head.stance() == state.stance()
  }

  var head = Head(show.lamps[lamp], darkness[lamp], state.pose)
  head.step(Order { goal: state.pose, subject: state.subject })
  Operator { trace: Trace(head.stance()), lamp, head, span, tick: span.first, watched }
}

pub fn Operator.state(self, page: Page) -> State {
  State { pose: @head.pose, subject: @head.subject, history: page.lamps[@lamp] }
}

fn Operator.sample(edit self, tick: Int, pose: Pose) {
  is_open = @head.subject is not none
  @trace.samples.push(Sample { tick: i32(tick), pan: i32(pose.pan), tilt: i32(pose.tilt), is_open })
  if @watched.first() == tick { @watched = @watched[1..] }
}

// Moves on to the tick `next`, and samples those that are watched on the way.
inline fn Operator.advance(edit self, next: Int, pose_at: fn(Int) -> Pose) {
  while @watched.first() is some(tick) and tick < next { @sample(tick, pose_at(tick)) }
  @tick = next
}

inline fn Operator.step(edit self, order: Order, edit page: Page) {
  proved require @is_in_step(page), @tick <= @span.last
  claim @carries_on(page, old self, old page) and @tick == old @tick + 1

  before = @head.subject
  @head.step(order)
  pose = @head.pose
  page.set(@lamp, @tick - @span.first, setting_of(pose, @head.subject))
  if @head.subject != before {
    @sample(@tick, pose)
    switch = Switch(@tick, @head.subject)
    proof one_switch_is_needed(@trace.switches, @trace.stances, @span.first, switch, @head.stance())
    @trace.switches.push(switch)
  }

  @trace.stances = proof_only(@trace.stances + [@head.stance()])
  @advance(@tick + 1, _ => pose)
}

// An unlit lamp makes for its goal at once, and waits there until the tick `last`.
fn Operator.wait_at(edit self, goal: Pose, last: Int, edit page: Page) {
  proved require @is_in_step(page), last <= @span.last
  claim @carries_on(page, old self, old page) and @tick > last

  waiting = setting_of(goal, none)
  while @tick <= last {
    invariant @carries_on(page, old self, old page)

    @step(Order { goal, subject: none }, edit page)
    if page.lamps[@lamp] == History { latest: waiting, before: waiting } {
      prove is_safe_move(@head.lamp, @head.darkness, @head.stance(), @head.stance())
      page.stay(@lamp, @tick - @span.first, last + 1 - @tick)
      spec waits = repeated(@head.stance(), last + 1 - @tick)
      proof no_switch_is_needed(@trace.switches, @trace.stances, @span.first, waits)
      @trace.stances = proof_only(@trace.stances + waits)
      @advance(last + 1, _ => goal)
    }
  }
}

// Returns the poses that follow a route on from a pose at this tick, and how many of the moves are
// right. Those past straight below the lamp aren't.
inline fn sweep_from(lamp: Lamp, route: Route, leg: Size, tick: Int, from: Pose) -> (Sweep, Int) {
  (aims, _) = aim_ticks(lamp, route, leg, tick)
  (pan, bearing, lean) = (i32(Angle(from.pan)), aims.bearing[0], i32(from.tilt))
  var sweep = Sweep { pans: [0; batch_size], tilts: [0; batch_size] }
  for k in 0..batch_size {
    turned = aims.bearing[k] - bearing
    lap: i32 = if turned > half_turn {
      -full_turn
    } else if turned < -half_turn {
      full_turn
    } else {
      0
    }

    sweep.pans[k] = pan + turned + lap
    sweep.tilts[k] = if lean < 0 { -aims.tilt[k] } else { aims.tilt[k] }
  }

  panned = changes(sweep.pans)
  simple = bitmask_x32(k => (aims.tilt[k] > 0) & (panned[k].abs() < quarter_turn))
  (sweep, first_set_bit(~u64(simple)) - 1)
}

// Runs a lit lamp through up to `most` moves of a sweep, and returns how many.
inline fn Operator.glide_through(edit self, sweep: Sweep, most: Int, edit page: Page) -> Int {
  proved require @is_in_step(page), @span.first < @tick <= @span.last + 1 - most
  claim @carries_on(page, old self, old page)

  count = @head.glide(sweep, most)
  if count == 0 { return 0 }
  proof a_sweep_is_safe(@head.lamp, @head.darkness, @trace.stances, sweep, count, @head.subject)
  proof a_sweep_is_written(page.tracks[@lamp], @trace.stances, sweep, count, @head.subject)
  proof no_switch_is_needed(
    @trace.switches,
    @trace.stances,
    @span.first,
    swept(sweep, count, @head.subject),
  )
  @trace.stances = proof_only(@trace.stances + swept(sweep, count, @head.subject))
  page.set_moves(@lamp, @tick - @span.first, sweep.pans, sweep.tilts, count)
  start = @tick - 1
  if count < batch_moves {
    @advance(@tick + count, tick => sweep.pose(tick - start))
    return count
  }

  // Adding a constant lets the processor start on the next batch before this one is checked.
  @advance(@tick + batch_moves, tick => sweep.pose(tick - start))
  batch_moves
}

// Keeps a lit lamp on its route, a batch at a time, until the tick `last` or until it can't.
simd fn Operator.glide(edit self, route: Route, last: Int, edit page: Page) {
  proved require @is_in_step(page), last <= @span.last, @tick > @span.first
  claim @carries_on(page, old self, old page)

  var leg = route.waypoints.partition_point(waypoint => waypoint.tick < @tick) - 1
  while @tick <= last {
    invariant @carries_on(page, old self, old page)

    while route.waypoints[leg + 1].tick < @tick { leg += 1 }
    (sweep, moves) = sweep_from(@head.lamp, route, leg, @tick - 1, @head.pose)
    if moves <= 0 { return }
    if @glide_through(sweep, min(moves, last - @tick + 1), edit page) < batch_moves { return }
  }
}

fn Operator.light(edit self, show: Show, subject: Size, last: Int, edit page: Page) {
  proved require @is_in_step(page), last <= @span.last
  claim @carries_on(page, old self, old page)

  route = show.routes[subject]
  while @tick <= last {
    aim = aim_along(@head.lamp, route, @tick)
    @step(Order { goal: follow(@head.lamp, @head.pose, aim), subject }, edit page)
    if @head.subject is not none and aim.tilt > 0 { @glide(route, last, edit page) }
  }
}

// Fills in the lamp's part of the page. `stints` are all of the lamp's.
pub fn Operator.run(edit self, show: Show, stints: [Stint], edit page: Page) {
  proved require @is_in_step(page)
  claim @carries_on(page, old self, old page) and @tick == @span.last + 1

  for stint in stints[stints.partition_point(stint => stint.span().last < @tick)..] {
    if @tick > @span.last { return }
    @wait_at(stint.first.pose(), min(stint.span().first - 1, @span.last), edit page)
    @light(show, stint.route, min(stint.span().last, @span.last), edit page)
  }

  @wait_at(@head.pose, @span.last, edit page)
}
