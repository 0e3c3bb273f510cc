// The part of a show that `--from` and `--until` ask for.
import ./clock { FrameTime, Rate }
import ./show { Span }

pub type Bound = from | until

// Each names the option that's at fault.
pub type BadPart = outside(Bound, FrameTime) | too_short(Bound)

pub BadPart is Shown {
  fn text(self) -> Text {
    match self {
      :outside(bound, time) => "--{bound.name} {time} is outside the show's frames"
      :too_short(:from) => "--from must be at least a frame before the show's last"
      :too_short(:until) => "--until must be at least a frame after the part's first"
    }
  }
}

fn tick_within(frames: Span, rate: Rate, bound: Bound, time: FrameTime) -> Int {
  tick = time.tick(rate)
  if not frames.has(tick) { fail BadPart.outside(bound, time) }
  tick
}

// `frames` are the whole show's.
pub fn part_of(frames: Span, rate: Rate, from: FrameTime?, until: FrameTime?) -> Span
    fails BadPart {
  // It's just the frames that were asked for, and is refused unless they're two or more of the
  // show's.
  spec start = from?.tick(rate) else frames.first
  spec end = until?.tick(rate) else frames.last
  claim succeeds == (frames.first <= start < end <= frames.last)
  claim if succeeds { result.first == start and result.last == end }

  first = if from is some(time) { tick_within(frames, rate, :from, time) } else { frames.first }
  last = if until is some(time) { tick_within(frames, rate, :until, time) } else { frames.last }
  if last <= first {
    fail BadPart.too_short(if until is none { :from } else { :until })
  }

  Span { first, last }
}
