// Which frame to send next, and when it's due. It's told the time, and uses no port.
import ./clock { Rate }
import ./pace { timer_error }
import ./show { Show, Span }

// A frame that's later than this isn't played.
const max_lateness = 500ms

// As many frames as any motor needs to cross its whole travel.
pub fn lead_in(show: Show) -> Int {
  claim result >= 1
  claim every _, outlet in show.patches.outlets {
    if outlet.role is :coarse(motor, travel) {
      result * motor.axis(show.lamps[outlet.lamp]).step >= travel.length()
    }
  }

  var frames = 1
  for _, outlet in show.patches.outlets {
    :coarse(motor, travel) = outlet.role else continue
    frames = max(frames, travel.length().ceil_div(motor.axis(show.lamps[outlet.lamp]).step))
  }

  frames
}

// The frame at a tick, either as it was planned or with every shutter closed.
pub type Sending = planned(Int) | closed(Int)

pub fn Sending.tick(self) -> Int {
  :planned(tick) | :closed(tick) = self
  tick
}

pub type News = ready | blackout(played: Int, rejoined: Int)

// A blackout's lead-in, which holds the frame that it will rejoin at. The lamps turn while `play`
// is stalled, so this one goes by the clock, and not by a count of its sendings.
data Hold {
  played: Int,  // The last frame before the blackout.
  until: Int,   // The slot at which it's to rejoin.
  // When its first sending went. It's none while that's still the latest.
  since: MonotonicTime? = none,
}

fn Hold.began(self, last_sent: MonotonicTime) -> MonotonicTime { @since else last_sent }

// A blackout closes the shutters after the frame `played`, and then holds. It's cut off if it would
// have to start over when the show has no time left.
type Phase =
  | leading_in(repeats: Int)
  | waiting
  | playing
  | closing(played: Int)
  | holding(Hold)
  | cut_off

// What to send and to tell the crew, with the phase that follows and the slot of the next sending.
data Step { sending: Sending, phase: Phase, slot: Int, news: News? = none }

// Whether the latest `count` sendings all held this frame closed.
spec fn has_held(sent: [Sending], tick: Int, count: Int) -> Bool {
  0 <= count <= sent.size and every i in sent.size - count..sent.size { sent[i] == :closed(tick) }
}

// In a list that's only for proofs, and so has no limit on its size.
spec data Position { index: Int }

// Some methods take `last_sent`, which is when the latest sending went. That may be well after it
// was chosen.
pub type Player {
  rate: Rate,
  span: Span,
  first_played: Int,  // The frame that the go plays.
  pub readonly lead_in: Int,
  phase: Phase = :leading_in(0),
  tick: Int,  // Where the lamps stand.
  // The show's clock reads `first_played` at the start, and `slot` when the next sending is due.
  start: MonotonicTime = MonotonicTime.distant_future(),
  slot: Int,
  sent: ProofOnly<List<Sending>> = proof_only([]),
  went: ProofOnly<List<MonotonicTime>> = proof_only([]),  // When each but the latest did.
  hold_start: ProofOnly<Position> = proof_only(Position { index: 0 }),  // Of a hold, in those.
}
  claim @lead_in >= 1 and @span.first <= @first_played <= @span.first + 1 <= @span.last
  claim @span.has(@tick) and @slot >= @first_played and @went.size == max(@sent.size - 1, 0)
  claim match @phase {
    :leading_in(repeats) => @tick == @span.first and has_held(@sent, @tick, repeats)
    :waiting => @tick == @span.first and has_held(@sent, @tick, @lead_in)
    :playing => @sent.last() == :planned(@tick)
    :closing(_) | :cut_off => @sent.last() == :closed(@tick)
    :holding(hold) => hold.until >= @first_played
      and 0 <= @hold_start.index < @sent.size
      and has_held(@sent, @tick, @sent.size - @hold_start.index)
      and hold.since == @went.get(@hold_start.index)
  }

// `starts_lit` says that the first frame has an open shutter. It's led in closed all the same, so
// it still has to be played, or that shutter would open while its lamp moved to the second frame.
pub fn Player.new(rate: Rate, span: Span, lead_in: Int, starts_lit: Bool) -> Player {
  require lead_in >= 1, span.first < span.last
  claim (result.first_played == span.first) == starts_lit
  claim result.sent == [] and result.span == span and result.lead_in == lead_in

  first_played = if starts_lit { span.first } else { span.first + 1 }
  Player { rate, span, first_played, lead_in, tick: span.first, slot: first_played }
}

pub fn Player.is_over(self) -> Bool {
  @phase is :cut_off or (@phase is :playing and @tick == @span.last)
}

fn Player.time_of(self, slot: Int) -> MonotonicTime { @start + 1s * (slot - @first_played) / @rate }

fn Player.rejoining_time(self, hold: Hold, last_sent: MonotonicTime) -> MonotonicTime {
  max(@time_of(hold.until), hold.began(last_sent) + 1us * (@lead_in * 1_000_000).ceil_div(@rate))
}

// Returns none until the show has started.
pub fn Player.due(self, last_sent: MonotonicTime) -> MonotonicTime? {
  match @phase {
    :leading_in(_) | :waiting => none
    :holding(hold) if @slot >= hold.until => @rejoining_time(hold, last_sent)
    :playing | :closing(_) | :holding(_) | :cut_off => @time_of(@slot)
  }
}

// The first slot that isn't due before this time.
fn Player.slot_from(self, time: MonotonicTime) -> Int {
  @first_played + ((time - @start).micros() * @rate).ceil_div(1_000_000)
}

// The last frame before the blackout that's under way.
fn Player.played(self) -> Int? {
  if @phase is :closing(played) | :holding(Hold { played, .. }) { played } else { none }
}

// The blackout that's under way, as far as it has got.
pub fn Player.blackout(self) -> News? {
  if @played() is some(played) and @tick != played { :blackout(played, @tick) } else { none }
}

// Before the show, the first frame is repeated for a lead-in, and then until the go.
fn Player.count_lead_in(self, repeats: Int, may_start: Bool) -> Step {
  if repeats >= @lead_in { return Step { ..@await_go(may_start), news: :ready } }
  Step { sending: :closed(@tick), phase: :leading_in(repeats + 1), slot: @slot }
}

fn Player.await_go(self, may_start: Bool) -> Step {
  if not may_start {
    return Step { sending: :closed(@tick), phase: :waiting, slot: @slot }
  }

  Step { sending: :planned(@first_played), phase: :playing, slot: @first_played + 1 }
}

fn Player.play_on(self) -> Step {
  Step { sending: :planned(@tick + 1), phase: :playing, slot: @slot + 1 }
}

// Starts a blackout, or starts one over, for a sending that's too late.
fn Player.black_out(self, now: MonotonicTime) -> Step {
  if @played() is some(played) and now > @time_of(@span.last) {
    return Step {
      sending: :closed(@span.last),
      phase: :cut_off,
      slot: @slot,
      news: :blackout(played, @span.last),
    }
  }

  // The shutters get a whole frame to close before any lamp moves.
  Step { sending: :closed(@tick), phase: :closing(@played() else @tick), slot: @slot_from(now) + 1 }
}

fn Player.begin_hold(self, played: Int, now: MonotonicTime) -> Step {
  // If this sending is late, so is the frame that its lead-in can reach in time.
  first = max(@slot, @slot_from(now - timer_error))
  hold = Hold { played, until: first + @lead_in }
  Step { sending: :closed(min(hold.until, @span.last)), phase: :holding(hold), slot: first + 1 }
}

fn Player.hold_or_rejoin(self, hold: Hold, now: MonotonicTime, last_sent: MonotonicTime) -> Step {
  if now >= @rejoining_time(hold, last_sent) {
    return Step {
      sending: :planned(@tick),
      phase: :playing,
      slot: hold.until + 1,
      news: :blackout(hold.played, @tick),
    }
  }

  // Repeats that have been missed are left out, so that delays don't add up.
  Step {
    sending: :closed(@tick),
    phase: :holding(Hold { ..hold, since: hold.began(last_sent) }),
    slot: max(@slot + 1, @slot_from(now)),
  }
}

fn Player.choose(self, now: MonotonicTime, last_sent: MonotonicTime, may_start: Bool) -> Step {
  require not @is_over()

  if @due(last_sent) is some(due) and now - due > max_lateness { return @black_out(now) }
  match @phase {
    :leading_in(repeats) => @count_lead_in(repeats, may_start)
    :waiting => @await_go(may_start)
    :playing => @play_on()
    :closing(played) => @begin_hold(played, now)
    :holding(hold) => @hold_or_rejoin(hold, now, last_sent)
    :cut_off => panic("the show isn't over")
  }
}

// Returns what to send now, and what to tell the crew. `may_start` says that they've given the go.
pub fn Player.next(
  edit self,
  now: MonotonicTime,
  last_sent: MonotonicTime,
  may_start: Bool,
) -> (Sending, News?) {
  require not @is_over(), now < MonotonicTime.distant_future()
  claim @sent == old @sent + [result.0] and @span == old @span and @lead_in == old @lead_in
  claim @first_played == old @first_played
  claim if (old @sent).size > 0 { @went == old @went + [last_sent] }

  // No frame is from outside the span.
  claim @span.first <= result.0.tick() <= @span.last

  // A shutter is only open straight after the frame before, or after a whole lead-in. The lead-in
  // only stands for the first frame if that has no open shutter. A blackout's lead-in is timed from
  // when its first sending really went.
  claim if result.0 is :planned(tick) {
    ((old @sent).last() is some(:planned(before)) and before + 1 == tick)
      or (tick == @first_played and has_held(old @sent, @span.first, @lead_in))
      or (0 <= old @hold_start.index < (old @sent).size
        and has_held(old @sent, tick, (old @sent).size - old @hold_start.index)
        and (now - @went[old @hold_start.index]).micros() * @rate >= @lead_in * 1_000_000)
  }

  // A blackout's lead-in is only given up for a sending that's over half a second late. After the
  // last frame's time, that ends the show.
  claim if old @phase is :holding(before) and (old self).due(last_sent) is some(due) {
    if now - due <= 500ms {
      result.0.tick() == old @tick
        and (@phase is :playing
          or @phase == :holding(Hold { ..before, since: before.began(last_sent) }))
    } else {
      now <= (old self).time_of(@span.last) or (result.0 == :closed(@span.last) and @is_over())
    }
  }

  // No frame is skipped unless it's over half a second late, and then the lamps close in place.
  claim if (old @sent).last() is some(:planned(tick)) and (old self).due(last_sent) is some(due) {
    result.0 == if now - due > 500ms { :closed(tick) } else { :planned(tick + 1) }
  }

  step = @choose(now, last_sent, may_start)
  if @phase is :leading_in(_) | :waiting and step.phase is :playing { @start = now }
  @hold_start =
    proof_only(if @phase is :holding(_) { @hold_start } else { Position { index: @sent.size } })
  @went = proof_only(if @sent.size > 0 { @went + [last_sent] } else { @went })
  @sent = proof_only(@sent + [step.sending])
  (@phase, @slot, @tick) = (step.phase, step.slot, step.sending.tick())
  (step.sending, step.news)
}
