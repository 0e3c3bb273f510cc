// Reads a show file. README.md describes the format.
part patch_line

import unicode
import ./angles { degree, full_turn, half_turn }
import ./clock { Rate, Time }
import ./patches { Channel, Motor, Outlet, Role, Travel, universe_size }
import ./show { Area, Axis, Lamp, Point, Route, Show, Waypoint, step_for }
import ./waypoint_line { usual_waypoint }

pub data Mistake { line: Int?, message: Text }

pub Mistake is Shown {
  fn text(self) -> Text {
    if @line is some(number) { "line {number}: {@message}" } else { @message }
  }
}

const default_rate = 25

type Metres = Decimal(3)
type Degrees = Decimal(2)

// The words of a line, and how many have been read.
type Line { number: Int, words: List<Str>, used: Size = 0 }

fn Line.mistake(self, message: Str) -> Mistake { Mistake { line: @number, message } }

fn Line.is_done(self) -> Bool { @used == @words.size }

fn Line.word(edit self, what: Str) -> Text {
  word = @words.get(@used) else fail @mistake("expected {what}, but the line ends")
  @used += 1
  word
}

// Reads a keyword and returns the word after it.
fn Line.field(edit self, keyword: Str) -> Text {
  found = @word("'{keyword}'")
  if found != keyword { fail @mistake("expected '{keyword}', but found '{found}'") }
  @word("a value for '{keyword}'")
}

fn Line.finish(self) {
  if @words.get(@used) is some(extra) { fail @mistake("didn't expect '{extra}'") }
}

// Reads a decimal in a range, and returns it as a count of its last place.
fn Line.number_in<D: Decimal>(self, text: Str, what: Str, low: Int, high: Int) -> Int {
  if D.read(text) is some(number) and low <= number.units <= high { return number.units }
  (from, to) = (D.units(low).text(), D.units(high).text())
  range = "from {from.without_trailing_zeros()} to {to.without_trailing_zeros()}"
  fail @mistake("{what} must be {range}, with at most {D.places} decimal places, but is '{text}'")
}

fn Line.point(self, text: Str) -> Point {
  (x, some(y)) =
    text.cut(',') else fail @mistake("expected a point such as 3,-4, but found '{text}'")
  Point {
    x: @number_in<Metres>(x, "x", -1_000_000, 1_000_000),
    y: @number_in<Metres>(y, "y", -1_000_000, 1_000_000),
  }
}

fn Line.height(edit self) -> Int { @number_in<Metres>(@field("height"), "height", 0, 200_000) }

// Reads two angles, as in "-270..270".
fn Line.range(self, text: Str, what: Str, limit: Int) -> (Int, Int) {
  (from, some(to)) =
    text.cut_text("..") else fail @mistake("expected a range such as -90..90, but found '{text}'")
  (@number_in<Degrees>(from, what, -limit, limit), @number_in<Degrees>(to, what, -limit, limit))
}

// Reads a motor, as in "pan -270..270 speed 90".
fn Line.axis(edit self, name: Str, limit: Int, rate: Rate) -> Axis {
  (low, high) = @range(@field(name), name, limit)
  if low >= high { fail @mistake("the {name} range must go from low to high") }
  speed = @number_in<Degrees>(@field("speed"), "speed", degree, 1000 * degree)
  Axis { low, high, step: step_for(speed, rate) }
}

// Names appear in reports and CSV, so they have no punctuation that could confuse either.
fn Line.name(edit self, edit taken: Set<Text>) -> Text {
  name = @word("a name")
  is_plain = name.chars.all(c => {
    c is 'a'..='z' | 'A'..='Z' | '0'..='9' | '-' | '_' or (Int(c) > 127 and unicode.is_printable(c))
  })

  if not is_plain {
    fail @mistake("a name may only have letters, digits, '-' and '_'")
  }

  if taken.has(name) { fail @mistake("the name '{name}' is already taken") }
  taken.add(name)
  name
}

fn Line.rate(edit self) -> Rate {
  text = @word("a rate")
  if text.to_int() is some(number) and Rate.of(number) is some(rate) { return rate }
  fail @mistake("the rate must be a whole number from 1 to 100, but is '{text}'")
}

fn Line.lamp(edit self, name: Str, rate: Rate) -> Lamp {
  at = @point(@field("at"))
  height = @height()
  facing = @number_in<Degrees>(@field("facing"), "facing", -full_turn, full_turn)
  pan = @axis("pan", 2 * full_turn, rate)
  tilt = @axis("tilt", half_turn, rate)
  beam = @number_in<Degrees>(@field("beam"), "beam", 1, half_turn - 1)
  reach: Int? = if @is_done() {
    none
  } else {
    @number_in<Metres>(@field("reach"), "reach", 1, 3_000_000)
  }

  Lamp { name, at, height, facing, pan, tilt, beam, reach }
}

fn are_in_a_line(points: [Point]) -> Bool {
  start = points[0]
  other = points.first_where(point => point != start) else return true
  points.all(at => (at.x - start.x) * (other.y - start.y) == (at.y - start.y) * (other.x - start.x))
}

fn Line.area(edit self, name: Str) -> Area {
  height = @height()
  var corners: List<Point> = [@point(@field("corners"))]
  while not @is_done() { corners.push(@point(@word("a corner"))) }
  if corners.size < 3 { fail @mistake("a dark area needs at least three corners") }
  if are_in_a_line(corners) {
    fail @mistake("a dark area's corners can't all be in one line")
  }

  Area { name, height, corners }
}

fn Line.is_waypoint(self) -> Bool { @words[0][0].is_digit() }

fn Line.waypoint(edit self, rate: Rate) -> Waypoint {
  text = @word("a time")
  time = Time.read(text) else fail @mistake("'{text}' {Time.misfit}")
  Waypoint { tick: time.tick(rate), at: @point(@word("a point")) }
}

// A line ends at LF, CR or CR LF.
fn lines_of(text: Str) -> List<Str> {
  lines = text.trim_prefix("\u{feff}").lines()
  if not text.has('\r') { return lines }
  var all = List<Str>()
  for line in lines {
    for piece in line.split('\r') { all.push(piece) }
  }

  all
}

// Some editors start a new line at these. In a comment, that line would be lost.
fn may_look_like_an_ending(c: Char) -> Bool {
  c is '\u{b}' | '\u{c}' | '\u{85}' | '\u{2028}' | '\u{2029}'
}

// Returns none for a line with no words.
fn line_of(text: Str, number: Int) -> Line? {
  (code, comment) = text.cut('#')
  if comment?.chars.first_where(may_look_like_an_ending) is some(c) {
    name = "U+{Int(c).hex(4).upper_ascii()}"
    fail Mistake {
      line: number,
      message: "a comment can't hold {name}, which may look like the end of a line",
    }
  }

  words = code.words().list()
  if words.is_empty() { none } else { Line { number, words } }
}

// A route whose waypoints are still being read. `line` is its own, which has been read as far as
// its height.
type OpenRoute { line: Line, name: Text, height: Int, waypoints: List<Waypoint> = [] }

inline fn OpenRoute.add(edit self, waypoint: Waypoint, line_number: Int) {
  if @waypoints.last() is some(previous) and waypoint.tick <= previous.tick {
    fail Mistake {
      line: line_number,
      message: "a waypoint must be at least a frame later than the one before",
    }
  }

  @waypoints.push(waypoint)
}

// A mistake in its waypoints is reported before a stray word on its own line.
fn OpenRoute.finish(take self) -> Route {
  if @waypoints.size < 2 { fail @line.mistake("a route needs at least two waypoints") }
  @line.finish()
  @waypoints.shrink_to_fit()
  Route { name: @name, height: @height, waypoints: @waypoints }
}

// A show, as far as it has been read.
type Draft {
  show: Show = Show { rate: default_rate, lamps: [], areas: [], routes: [] },
  names: Set<Text> = Set(),
  route: OpenRoute? = none,
  is_first: Bool = true,  // Whether no line so far has had a word.
}

fn Draft.end_route(edit self) {
  if @route.take() is some(route) { @show.routes.push(route.finish()) }
}

// Reads a line that ends any route above it.
fn Draft.read_definition(edit self, keyword: Str, take line: Line) {
  @end_route()
  match keyword {
    "rate" if @is_first => @show.rate = line.rate()
    "rate" => fail line.mistake("the rate must come before everything else")
    "lamp" => @show.lamps.push(line.lamp(line.name(edit @names), @show.rate))
    "dark" => @show.areas.push(line.area(line.name(edit @names)))
    "route" => {
      (name, height) = (line.name(edit @names), line.height())
      @route = OpenRoute { line, name, height }
      return
    }
    else => fail line.mistake("expected rate, lamp, patch, dark or route, but found '{keyword}'")
  }

  line.finish()
}

fn Draft.read(edit self, take line: Line) {
  if edit @route is some(route) and line.is_waypoint() {
    waypoint = line.waypoint(@show.rate)
    line.finish()
    route.add(waypoint, line.number)
    return
  }

  keyword = line.word("a keyword")
  if keyword == "patch" { line.patch(edit @show) } else { @read_definition(keyword, line) }
  @is_first = false
}

pub fn parse(text: Str) -> Show fails Mistake {
  lines = lines_of(text)
  var draft = Draft {}
  for index, written in lines {
    if edit draft.route is some(route)
        and usual_waypoint(written, draft.show.rate) is some(waypoint) {
      route.add(waypoint, index + 1)
    } else if line_of(written, index + 1) is some(line) {
      draft.read(line)
    }
  }

  draft.end_route()
  show = take draft.show
  if show.lamps.is_empty() {
    fail Mistake { line: none, message: "the show has no lamps" }
  }

  if show.routes.is_empty() {
    fail Mistake { line: none, message: "the show has no routes" }
  }

  show
}
