// Which frame to send next, and when it's due. It's told the time, and uses no port.
import ./clock { Rate }
import ./pace { timer_error }
import ./show { Show, Span }

// A frame that's later than this isn't played.
const max_lateness = 500ms

// As many frames as any motor needs to cross its whole travel.
pub fn lead_in(show: Show) -> Int {
  claim result >= 1
  claim every _, outlet in show.patches.outlets {
    if outlet.role is :coarse(motor, travel) {
      result * motor.axis(show.lamps[outlet.lamp]).step >= travel.length()
    }
  }

  var frames = 1
  for _, outlet in show.patches.outlets {
    :coarse(motor, travel) = outlet.role else continue
    frames = max(frames, travel.length().ceil_div(motor.axis(show.lamps[outlet.lamp]).step))
  }

  frames
}

// The frame at a tick, either as it was planned or with every shutter closed.
pub type Sending = planned(Int) | closed(Int)

pub fn Sending.tick(self) -> Int {
  :planned(tick) | :closed(tick) = self
  tick
}

pub type News = ready | blackout(played: Int, rejoined: Int)

// A blackout closes the shutters after the frame `played`, and is then dark until the slot `until`.
// It's cut off if it would have to start over when the show has no time left.
type Phase =
  | leading_in
  | waiting
  | playing
  | closing(played: Int)
  | dark(played: Int, until: Int)
  | cut_off

// Whether the latest `count` sendings all held this frame closed.
spec fn has_held(sent: [Sending], tick: Int, count: Int) -> Bool {
  0 <= count <= sent.size and every i in sent.size - count..sent.size { sent[i] == :closed(tick) }
}

pub type Player {
  rate: Rate,
  span: Span,
  first_played: Int,  // The frame that the go plays.
  pub readonly lead_in: Int,
  phase: Phase = :leading_in,
  tick: Int,  // Where the lamps stand.
  held: Int = 0,  // How many of a lead-in's sendings there have been.
  held_since: MonotonicTime = MonotonicTime.distant_future(),  // When the first of them went.
  // The show's clock reads `first_played` at the start, and `slot` when the next sending is due.
  start: MonotonicTime = MonotonicTime.distant_future(),
  slot: Int,
  sent: ProofOnly<List<Sending>> = proof_only([]),
  went: ProofOnly<List<MonotonicTime>> = proof_only([]),  // When each did, once that's known.
}
  claim @lead_in >= 1 and @span.first <= @first_played <= @span.first + 1 <= @span.last
  claim @span.has(@tick) and @slot >= @first_played and @went.size == @sent.size
  claim if @phase is :dark(_, until) { until >= @first_played }
  claim match @phase {
    :leading_in => @tick == @span.first and has_held(@sent, @tick, @held)
    :waiting => @tick == @span.first and has_held(@sent, @tick, @lead_in)
    :playing => @sent.last() == :planned(@tick)
    :closing(_) | :cut_off => @sent.last() == :closed(@tick)
    :dark(_, _) =>
      @held >= 1 and has_held(@sent, @tick, @held) and @held_since == @went[@went.size - @held]
  }

// `starts_lit` says that the first frame has an open shutter. It's led in closed all the same, so
// it still has to be played, or that shutter would open while its lamp moved to the second frame.
pub fn Player.new(rate: Rate, span: Span, lead_in: Int, starts_lit: Bool) -> Player {
  require lead_in >= 1, span.first < span.last
  claim (result.first_played == span.first) == starts_lit
  claim result.sent == [] and result.span == span and result.lead_in == lead_in

  first_played = if starts_lit { span.first } else { span.first + 1 }
  Player { rate, span, first_played, lead_in, tick: span.first, slot: first_played }
}

pub fn Player.is_over(self) -> Bool {
  @phase is :cut_off or (@phase is :playing and @tick == @span.last)
}

fn Player.time_of(self, slot: Int) -> MonotonicTime { @start + 1s * (slot - @first_played) / @rate }

// The lamps turn while `play` is stalled, so a blackout's lead-in goes by the clock.
fn Player.rejoining_time(self, until: Int) -> MonotonicTime {
  max(@time_of(until), @held_since + 1us * (@lead_in * 1_000_000).ceil_div(@rate))
}

// Returns none until the show has started.
pub fn Player.due(self) -> MonotonicTime? {
  if @phase is :leading_in | :waiting { return none }
  if @phase is :dark(_, until) and @slot >= until {
    @rejoining_time(until)
  } else {
    @time_of(@slot)
  }
}

// The first slot that isn't due before this time.
fn Player.slot_from(self, time: MonotonicTime) -> Int {
  @first_played + ((time - @start).micros() * @rate).ceil_div(1_000_000)
}

// The last frame before the blackout that's under way.
fn Player.played(self) -> Int? {
  if @phase is :closing(played) | :dark(played, _) { played } else { none }
}

// The blackout that's under way, as far as it has got.
pub fn Player.blackout(self) -> News? {
  if @played() is some(played) and @tick != played { :blackout(played, @tick) } else { none }
}

// Returns what to send now, and what to tell the crew. The show may start once they give the go.
pub fn Player.next(edit self, now: MonotonicTime, may_start: Bool) -> (Sending, News?) {
  require not @is_over(), now < MonotonicTime.distant_future()
  claim @sent == old @sent + [result.0] and @span == old @span and @lead_in == old @lead_in
  claim @first_played == old @first_played

  // No frame is from outside the span.
  claim @span.first <= result.0.tick() <= @span.last

  // A shutter is only open straight after the frame before, or after a whole lead-in. The lead-in
  // only stands for the first frame if that has no open shutter. A blackout's lead-in is timed from
  // when its first sending really went.
  claim if result.0 is :planned(tick) {
    ((old @sent).last() is some(:planned(before)) and before + 1 == tick)
      or (tick == @first_played and has_held(old @sent, @span.first, @lead_in))
      or (old @held >= 1
        and has_held(old @sent, tick, old @held)
        and (now - (old @went)[(old @went).size - old @held]).micros() * @rate
          >= @lead_in * 1_000_000)
  }

  // A blackout's lead-in is only given up for a sending that's over half a second late. After the
  // last frame's time, that ends the show.
  claim if old @phase is :dark(_, _) and (old self).due() is some(due) {
    if now - due <= 500ms {
      result.0.tick() == old @tick and @held_since == old @held_since and @phase is not :closing(_)
    } else {
      now <= (old self).time_of(@span.last) or (result.0 == :closed(@span.last) and @is_over())
    }
  }

  // No frame is skipped unless it's over half a second late, and then the lamps close in place.
  claim if (old @sent).last() is some(:planned(tick)) and (old self).due() is some(due) {
    result.0 == if now - due > 500ms { :closed(tick) } else { :planned(tick + 1) }
  }

  is_late = @due() is some(due) and now - due > max_lateness
  var sending: Sending = :closed(@tick), news: News? = none
  match @phase {
    :leading_in if @held < @lead_in => @held += 1
    :leading_in | :waiting => {
      if @phase is :leading_in { news = :ready }
      @phase = if may_start { :playing } else { :waiting }
      if may_start {
        (sending, @start, @slot) = (:planned(@first_played), now, @first_played + 1)
      }
    }
    :closing(played) | :dark(played, _) if is_late and now > @time_of(@span.last) => {
      (sending, news, @phase) = (:closed(@span.last), :blackout(played, @span.last), :cut_off)
    }
    :playing | :closing(_) | :dark(_, _) if is_late => {
      // The shutters get a whole frame to close before any lamp moves.
      (@slot, @phase) = (@slot_from(now) + 1, :closing(@played() else @tick))
    }
    :playing => (sending, @slot) = (:planned(@tick + 1), @slot + 1)
    :closing(played) => {
      // If this sending is late, so is the frame that its lead-in can reach in time.
      first = max(@slot, @slot_from(now - timer_error))
      (@slot, @phase) = (first + 1, :dark(played, first + @lead_in))
      (@held, @held_since) = (1, MonotonicTime.distant_future())
      sending = :closed(min(first + @lead_in, @span.last))
    }
    :dark(_, until) if now < @rejoining_time(until) => {
      // Repeats that have been missed are left out, so that delays don't add up.
      (@slot, @held) = (max(@slot + 1, @slot_from(now)), @held + 1)
    }
    :dark(played, until) => {
      (sending, news) = (:planned(@tick), :blackout(played, @tick))
      (@phase, @slot) = (:playing, until + 1)
    }
    :cut_off => panic("the show isn't over")
  }

  @tick = sending.tick()
  @sent = proof_only(@sent + [sending])
  @went = proof_only(@went + [MonotonicTime.distant_future()])
  (sending, news)
}

// Notes when the latest sending went, which may be well after it was chosen.
pub fn Player.note_sent(edit self, time: MonotonicTime) {
  proved require @sent.size > 0
  claim @went == (old @went)[..@sent.size - 1] + [time]
  claim @sent == old @sent and @span == old @span and @lead_in == old @lead_in

  if @held == 1 { @held_since = time }
  @went = proof_only(@went[..@sent.size - 1] + [time])
}
