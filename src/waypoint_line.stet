// Nearly all of a long show is waypoints, so their usual form is read straight from the bytes.
import ./clock { Rate, Time, max_hours }
import ./show { Coordinate, Point, Waypoint }

type Input { bytes: [u8], at: Size = 0 }

inline fn Input.accept(edit self, byte: u8) -> Bool {
  is_next = @bytes.get(@at) == byte
  @at += Int(is_next)
  is_next
}

// Reads from `fewest` to `most` digits, and leaves any more.
inline fn Input.digits(edit self, fewest: Int, most: Int) -> Int? {
  var value = 0, count = 0
  while count < most and @bytes.get(@at) is some(byte) and byte.is_digit() {
    (value, count, @at) = (value * 10 + Int(byte - '0'), count + 1, @at + 1)
  }

  if count >= fewest { value } else { none }
}

// Reads the digits of a whole number and any decimal places.
inline fn Input.thousandths(edit self, fewest: Int, most: Int) -> Int? {
  whole = try @digits(fewest, most)
  if not @accept('.') { return whole * 1000 }
  start = @at
  fraction = try @digits(1, 3)
  whole * 1000 + fraction * [100, 10, 1][@at - start - 1]
}

inline fn Input.coordinate(edit self) -> Coordinate? {
  sign = 1 - 2 * Int(@accept('-'))
  Coordinate.of(sign * (try @thousandths(1, 4)))
}

// Reads a line such as "  20:00:30.5 -14,2.25". Any other is left to the full parser.
pub fn usual_waypoint(line: [u8], rate: Rate) -> Waypoint? {
  var input = Input { bytes: line }
  while input.accept(' ') {}
  hours = try input.digits(1, 2)
  if hours >= max_hours or not input.accept(':') { return none }
  minutes = try input.digits(2, 2)
  if minutes >= 60 or not input.accept(':') { return none }
  ms = try input.thousandths(2, 2)
  if ms >= 60_000 or not input.accept(' ') { return none }
  while input.accept(' ') {}
  x = try input.coordinate()
  if not input.accept(',') { return none }
  y = try input.coordinate()
  if input.at < line.size { return none }
  Waypoint {
    tick: Time { ms: (hours * 60 + minutes) * 60_000 + ms }.tick(rate),
    at: Point { x, y },
  }
}
