// Which frame to send next, and when it's due. It's told the time, and uses no port.
import ./clock { Rate }
import ./show { Show, Span }

// A frame that's later than this isn't played.
const patience = 500ms

// As many frames as any motor needs to cross its whole travel.
pub fn lead_in(show: Show) -> Int {
  claim result >= 1
  claim every _, outlet in show.patches.outlets {
    if outlet.role is :coarse(motor, travel) {
      result * motor.axis(show.lamps[outlet.lamp]).step >= travel.length()
    }
  }

  var frames = 1
  for _, outlet in show.patches.outlets {
    :coarse(motor, travel) = outlet.role else continue
    frames = max(frames, travel.length().ceil_div(motor.axis(show.lamps[outlet.lamp]).step))
  }

  frames
}

// The frame at a tick, either as it was planned or with every shutter closed.
pub type Sending = planned(Int) | closed(Int)

pub fn Sending.tick(self) -> Int {
  :planned(tick) | :closed(tick) = self
  tick
}

pub type News = ready | blackout(played: Int, rejoined: Int)

type Phase = leading_in | waiting | playing | dark(played: Int, rejoin: Int)

// Whether the latest `count` sendings all held this frame closed.
spec fn has_held(sent: [Sending], tick: Int, count: Int) -> Bool {
  0 <= count <= sent.size and every i in sent.size - count..sent.size { sent[i] == :closed(tick) }
}

pub type Player {
  rate: Rate,
  span: Span,
  opening: Int,  // The frame that the cue plays.
  pub readonly lead_in: Int,
  phase: Phase = :leading_in,
  tick: Int,      // Where the lamps stand.
  held: Int = 0,  // How much of a lead-in has been sent.
  // The show's clock reads `opening` at the start, and `slot` when the next sending is due.
  start: MonotonicTime = MonotonicTime.distant_future(),
  slot: Int,
  sent: ProofOnly<List<Sending>> = proof_only([]),
}
  claim @lead_in >= 1 and @span.first <= @opening <= @span.first + 1 <= @span.last
  claim @span.has(@tick) and @slot >= @opening
  claim if @phase is :dark(_, rejoin) { @span.has(rejoin) }
  claim match @phase {
    :leading_in => @tick == @span.first and has_held(@sent, @tick, @held)
    :waiting => @tick == @span.first and has_held(@sent, @tick, @lead_in)
    :playing => @sent.last() == :planned(@tick)
    :dark(_, rejoin) => @sent.last() == :closed(@tick) and has_held(@sent, rejoin, @held)
  }

// `starts_lit` says that the first frame has an open shutter. It's led in closed all the same, so
// it still has to be played, or that shutter would open while its lamp moved to the second frame.
pub fn Player.new(rate: Rate, span: Span, lead_in: Int, starts_lit: Bool) -> Player {
  require lead_in >= 1, span.first < span.last
  claim (result.opening == span.first) == starts_lit
  claim result.sent == [] and result.span == span and result.lead_in == lead_in

  opening = if starts_lit { span.first } else { span.first + 1 }
  Player { rate, span, opening, lead_in, tick: span.first, slot: opening }
}

pub fn Player.is_over(self) -> Bool { @phase is :playing and @tick == @span.last }

// Returns none until the show has started.
pub fn Player.due(self) -> MonotonicTime? {
  if @phase is :leading_in | :waiting { return none }
  @start + 1s * (@slot - @opening) / @rate
}

// The first slot that isn't due before this time.
fn Player.slot_from(self, time: MonotonicTime) -> Int {
  @opening + ((time - @start).micros() * @rate).ceil_div(1_000_000)
}

// The blackout that's under way, as far as it has got.
pub fn Player.blackout(self) -> News? {
  if @phase is :dark(played, _) and @tick != played { :blackout(played, @tick) } else { none }
}

// Returns what to send now, and what to tell the crew. `is_cued` says that the show may start.
pub fn Player.next(edit self, now: MonotonicTime, is_cued: Bool) -> (Sending, News?) {
  require not @is_over()
  claim @sent == old @sent + [result.0] and @span == old @span and @lead_in == old @lead_in
  claim @opening == old @opening

  // No frame is from outside the span.
  claim @span.first <= result.0.tick() <= @span.last

  // A shutter is only open straight after the frame before, or after a whole lead-in. The lead-in
  // only stands for the first frame if that has no open shutter.
  claim if result.0 is :planned(tick) {
    ((old @sent).last() is some(:planned(before)) and before + 1 == tick)
      or has_held(old @sent, tick, @lead_in)
      or (tick == @opening and has_held(old @sent, @span.first, @lead_in))
  }

  // No frame is skipped unless it's over half a second late, and then the lamps close in place.
  claim if (old @sent).last() is some(:planned(tick)) and (old self).due() is some(due) {
    result.0 == if now - due > 500ms { :closed(tick) } else { :planned(tick + 1) }
  }

  is_late = @due() is some(due) and now - due > patience
  is_led_in = @held == @lead_in
  var sending: Sending = :closed(@tick), news: News? = none
  match @phase {
    :leading_in if not is_led_in => @held += 1
    :leading_in | :waiting => {
      if @phase is :leading_in { news = :ready }
      @phase = if is_cued { :playing } else { :waiting }
      if is_cued {
        (sending, @start, @slot) = (:planned(@opening), now, @opening + 1)
      }
    }
    :playing | :dark(_, _) if is_late => {
      // The shutters get a whole frame to close before any lamp moves.
      (@slot, @held) = (@slot_from(now) + 1, 0)
      played = if @phase is :dark(earlier, _) { earlier } else { @tick }
      @phase = :dark(played, min(@slot + @lead_in, @span.last))
    }
    :playing => (sending, @slot) = (:planned(@tick + 1), @slot + 1)
    :dark(_, rejoin) if not is_led_in => {
      (sending, @slot, @held) = (:closed(rejoin), @slot + 1, @held + 1)
    }
    :dark(played, rejoin) => {
      (sending, news) = (:planned(rejoin), :blackout(played, rejoin))
      (@phase, @slot) = (:playing, @slot + 1)
    }
  }

  @tick = sending.tick()
  @sent = proof_only(@sent + [sending])
  (sending, news)
}
