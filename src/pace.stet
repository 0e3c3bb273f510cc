// How soon one sending may follow another, so that a late show catches up no faster than its motors
// and shutters can go.
import ./clock { Rate }
import ./frames { Setting }
import ./show { Lamp }

// A timer always wakes a little late. If that were carried forward, a lamp at full speed would drag
// the show behind the clock. So a sending may be this far ahead of the lamps, but it never adds up.
pub const timer_error = 2ms

// Rounded up.
pub fn fraction_of_frame(share: Int, whole: Int, rate: Rate) -> Duration {
  require 0 <= share <= 1_000_000, 0 < whole <= 1_000_000
  claim 0 <= result.micros() * rate * whole - share * 1_000_000 < rate * whole

  1us * (share * 1_000_000).ceil_div(whole * rate)
}

// Whether a lamp can get from one setting to the other in this time. A shutter takes a frame.
spec fn is_enough(time: Duration, lamp: Lamp, rate: Rate, from: Setting, to: Setting) -> Bool {
  frames = time.micros() * rate  // In millionths.
  (to.pan - from.pan).abs() * 1_000_000 <= frames * lamp.pan.step
    and (to.tilt - from.tilt).abs() * 1_000_000 <= frames * lamp.tilt.step
    and if to.is_open != from.is_open { frames >= 1_000_000 }
}

fn time_for(lamp: Lamp, rate: Rate, from: Setting, to: Setting) -> Duration {
  claim is_enough(result, lamp, rate, from, to)

  pan = fraction_of_frame((to.pan - from.pan).abs(), lamp.pan.step, rate)
  tilt = fraction_of_frame((to.tilt - from.tilt).abs(), lamp.tilt.step, rate)
  max(max(pan, tilt), fraction_of_frame(Int(to.is_open != from.is_open), 1, rate))
}

// How long the slowest lamp takes to get from one frame to the next.
pub fn time_to_move(lamps: [Lamp], rate: Rate, from: [Setting], to: [Setting]) -> Duration {
  require from.size == lamps.size, to.size == lamps.size
  claim every i, lamp in lamps { is_enough(result, lamp, rate, from[i], to[i]) }

  var longest = 0s
  for index, lamp in lamps {
    longest = max(longest, time_for(lamp, rate, from[index], to[index]))
  }

  longest
}

pub data Pace {
  sent: MonotonicTime = MonotonicTime.distant_past(),     // When the latest sending went.
  settled: MonotonicTime = MonotonicTime.distant_past(),  // When the lamps will have obeyed it.
  quickest: Duration? = none,                             // Of the sendings so far.
}

// `work` is the time that the lamps need, once they've finished with the sending before.
pub fn Pace.after(self, began: MonotonicTime, ended: MonotonicTime, work: Duration) -> Pace {
  // Hundreds of packets take a good part of a frame, so a sending is timed from its start. But if
  // it was held up on the way, its last packets were that much later.
  sent = max(began, ended - (@quickest else 0s))
  took = ended - began
  Pace { sent, settled: max(@settled, sent) + work, quickest: min(@quickest else took, took) }
}

// With nothing due there's nothing to catch up, so the next sending waits for a whole frame.
pub fn Pace.next(self, due: MonotonicTime?, rate: Rate) -> MonotonicTime {
  claim result >= @settled - 2ms
  claim if due is some(time) { result >= time and result >= @sent + 900ms / rate }

  time = due else return max(@settled, @sent + fraction_of_frame(1, 1, rate))
  max(time, max(@sent + fraction_of_frame(9, 10, rate), @settled - timer_error))
}
