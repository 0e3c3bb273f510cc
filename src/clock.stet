// Times of day, and the frames that they fall on. A tick is a count of frames since midnight.

// Frames in a second.
pub type Rate = Int where 1 <= it <= 100

// A show may run past midnight, so the hours go on from 24.
pub const max_hours = 48

pub data Time { ms: Int } where 0 <= ms < max_hours * 3_600_000

type Seconds = Decimal(3)

pub Time is Shown {
  fn text(self) -> Text { time_text(@ms, 1000) }
}

// Reads H:MM:SS.mmm, with fewer hours than the limit.
fn read_ms(text: Str, hour_limit: Int) -> Int? {
  [hour_text, minute_text, second_text] = text.split(':').list() else return none
  if minute_text.size != 2 or second_text.find_or_end('.') != 2 { return none }
  hours = try hour_text.parse_digits(10)
  minutes = try minute_text.parse_digits(10)
  _ = try second_text.cut('.').0.parse_digits(10)
  ms = (try Seconds.read(second_text)).units
  if hours >= hour_limit or minutes >= 60 or ms >= 60_000 { return none }
  (hours * 60 + minutes) * 60_000 + ms
}

pub Time is FromText {
  misfit = "must be a time from 0:00:00 to 47:59:59.999"

  fn read(text: Str) -> Time? { Time { ms: try read_ms(text, max_hours) } }
}

// A tie goes to the later frame.
fn nearest_tick(ms: Int, rate: Rate) -> Int { (ms * rate + 500) / 1000 }

pub fn Time.tick(self, rate: Rate) -> Int { nearest_tick(@ms, rate) }

// A time that names a frame. It has an hour more than a waypoint's, since a show's last two frames
// may be after its last waypoint's time.
pub data FrameTime { ms: Int } where 0 <= ms < (max_hours + 1) * 3_600_000

pub FrameTime is Shown {
  fn text(self) -> Text { time_text(@ms, 1000) }
}

pub FrameTime is FromText {
  misfit = "must be the time of a frame, such as 20:00:04.100"

  fn read(text: Str) -> FrameTime? { FrameTime { ms: try read_ms(text, max_hours + 1) } }
}

pub fn FrameTime.tick(self, rate: Rate) -> Int {
  // It's the nearest frame, and the later of two that tie.
  claim -500 < result * 1000 - @ms * rate <= 500

  nearest_tick(@ms, rate)
}

// Writes a tick as H:MM:SS.mmm. The frame before a show that starts at midnight is negative.
pub fn time_text(tick: Int, rate: Int) -> Text {
  ms = tick.abs() * 1000 / rate
  sign = if tick < 0 { "-" } else { "" }
  minutes = ms / 60_000
  "{sign}{minutes / 60}:{(minutes % 60).zero_pad(2)}:{(ms / 1000 % 60).zero_pad(2)}.{(ms % 1000).zero_pad(3)}"
}

pub fn duration_text(ticks: Int, rate: Rate) -> Text { "{Seconds.units(ticks * 1000 / rate)} s" }

test "a time reads back from its text" (time: Time) { expect Time.read("{time}") == time }

test "times fall on the nearest frame" {
  expect Time.read("20:00:01.03")?.tick(25) == 20 * 3600 * 25 + 26
  expect time_text(26, 25) == "0:00:01.040" and time_text(-1, 25) == "-0:00:00.040"
  expect duration_text(63, 25) == "2.520 s"
}

test "what isn't a time is refused" {
  text = each("", "20:00", "48:00:00", "1:60:00", "1:00:60", "1:0:00", "1:00:-1", "1:00:00.0001")
  expect Time.read(text) is none
}

test "a frame's printed time names that frame, at every rate and up to the last there can be" {
  for rate in 1..=100 {
    for second in [0, 20 * 3600 + 59, 48 * 3600 - 1, 48 * 3600] {
      for tick in second * rate..=(second + 1) * rate {
        expect FrameTime.read(time_text(tick, rate))?.tick(rate) == tick
      }
    }
  }
}
