const sample = """
  rate 30  # frames a second

  lamp Tower at 0,-2.5 height 8 facing 90 pan -270..270 speed 100 tilt 0..110 speed 60 beam 6 reach 40
  dark Café height 9 corners 10,10 20,10 20,20.125
  route Dragon height 1.5
    0:00:01   -30,0
    0:01:00.5 30,0
  """

fn mistake_with(right: Str, wrong: Str) -> Text {
  _ = parse(sample.replace(right, wrong)) catch e { return "{e}" }
  "no mistake"
}

test "every part of a show is read" {
  expect parse(sample) == Show {
    rate: 30,
    lamps: [
      Lamp {
        name: "Tower",
        at: Point { x: 0, y: -2500 },
        height: 8000,
        facing: 9000,
        pan: Axis { low: -27000, high: 27000, step: 333 },
        tilt: Axis { low: 0, high: 11000, step: 200 },
        beam: 600,
        reach: 40_000,
      },
    ],
    areas: [
      Area {
        name: "Café",
        height: 9000,
        corners: [
          Point { x: 10_000, y: 10_000 },
          Point { x: 20_000, y: 10_000 },
          Point { x: 20_000, y: 20_125 },
        ],
      },
    ],
    routes: [
      Route {
        name: "Dragon",
        height: 1500,
        waypoints: [
          Waypoint { tick: 30, at: Point { x: -30_000, y: 0 } },
          Waypoint { tick: 1815, at: Point { x: 30_000, y: 0 } },
        ],
      },
    ],
  }
}

test "the rate and the reach are optional" {
  show = parse(sample.replace("rate 30", "").replace("reach 40", ""))
  expect show.rate == 25 and show.lamps[0].reach is none
}

test "a mistake is named, with its line" {
  expect mistake_with("rate 30", "rate 0")
    == "line 1: the rate must be a whole number from 1 to 100, but is '0'"
  expect mistake_with("dark", "rate 5\ndark") == "line 4: the rate must come before everything else"
  expect mistake_with("facing", "face") == "line 3: expected 'facing', but found 'face'"
  expect mistake_with("0..110", "110..0") == "line 3: the tilt range must go from low to high"
  expect mistake_with("0..110", "110")
    == "line 3: expected a range such as -90..90, but found '110'"
  expect mistake_with("speed 60", "speed 0")
    == "line 3: speed must be from 1 to 1000, with at most 2 decimal places, but is '0'"
  expect mistake_with("reach 40", "reach")
    == "line 3: expected a value for 'reach', but the line ends"
  expect mistake_with("reach 40", "reach 40 m") == "line 3: didn't expect 'm'"
  expect mistake_with(" 20,20.125", "") == "line 4: a dark area needs at least three corners"
  expect mistake_with("20,10 20,20.125", each("10,10 10,10", "11,12 12,14"))
    == "line 4: a dark area's corners can't all be in one line"
  expect mistake_with("dark", "drak")
    == "line 4: expected rate, lamp, patch, dark or route, but found 'drak'"
  expect mistake_with("Dragon", "Tower") == "line 5: the name 'Tower' is already taken"
  expect mistake_with("Dragon", "a,b")
    == "line 5: a name may only have letters, digits, '-' and '_'"
  expect mistake_with("0:01:00.5 30,0", "") == "line 5: a route needs at least two waypoints"
  expect mistake_with("-30,0", "-1000.001,0")
    == "line 6: x must be from -1000 to 1000, with at most 3 decimal places, but is '-1000.001'"
  expect mistake_with("0:01:00.5", "0:00:01.01")
    == "line 7: a waypoint must be at least a frame later than the one before"
  expect mistake_with("0:01:00.5", "60")
    == "line 7: '60' must be a time from 0:00:00 to 47:59:59.999"
  expect mistake_with("lamp", "# lamp") == "the show has no lamps"
  expect parse(sample.cut_text("route").0) fails Mistake { line: none, .. }
}

test "a waypoint needs a route above it, with nothing but patches between them" {
  expect mistake_with("route Dragon", "0:00:00 0,0\nroute Dragon")
    == "line 5: expected rate, lamp, patch, dark or route, but found '0:00:00'"
  expect parse("{sample}\ndark Pond height 0 corners 0,0 1,0 0,1\n0:02:00 0,0") fails Mistake {
    line: some(9),
    ..,
  }
}

test "a mistake in a route's waypoints comes before a stray word on its line" {
  stray = sample.replace("height 1.5", "height 1.5 m")
  expect parse(stray) fails Mistake { line: some(5), message: "didn't expect 'm'" }
  expect parse("{stray}\nbogus") fails Mistake { line: some(5), .. }
  expect parse(stray.replace("0:01:00.5", "60")) fails Mistake { line: some(7), .. }
}

test "a damaged file is read or refused, and never crashes" (position: u16, inserted: Text) {
  var bytes = copy sample.bytes[..Int(position) % sample.size]
  rest = sample.bytes[bytes.size + 1..]
  bytes.extend(inserted)
  bytes.extend(rest)
  _ = parse(bytes.utf8_lossy()) catch _ { return }
}

test "the quick reader of waypoints agrees with the full one, with any byte changed or added" {
  for usual in ["  47:59:59.999 -1000,999.125", "0:00:01   3.5,-0.25"] {
    expect usual_waypoint(usual, 44) is not none
    for at in 0..=usual.size {
      for put in ["", "0", "6", "9", " ", ":", ".", ",", "-", "+", "e", "#"] {
        for text in [
          "{usual[..at]}{put}{usual[at..]}",
          "{usual[..max(at - 1, 0)]}{put}{usual[at..]}",
        ] {
          quick = usual_waypoint(text, 44) else continue
          var line = line_of(text, 1) else panic("a waypoint has words")
          expect line.is_waypoint() and line.waypoint(44) == quick and line.is_done()
        }
      }
    }
  }
}

test "a name can't hold a space of another kind, or a character that would spoil the previews" {
  expect mistake_with("Dragon", each("Red\u{a0}Dragon", "Dragon\u{ffff}"))
    == "line 5: a name may only have letters, digits, '-' and '_'"
}

const tower_patch = "patch Tower universe 3 address 101 pan 1,2 -270..270 tilt 4,3 125..-125 shutter 6 closed 0 open 255 hold 7=255 412=40"

fn patch_mistake_with(right: Str, wrong: Str) -> Text {
  mistake_with("dark", "{tower_patch.replace(right, wrong)}\ndark")
}

test "a patch gives each of its channels a role" {
  (pan, tilt) = (Travel { from: -27000, to: 27000 }, Travel { from: 12500, to: -12500 })
  outlets = parse("{sample}\n{tower_patch}").patches.outlets
  expect outlets.all((channel, outlet) => channel.universe == 3 and outlet.lamp == 0)
  expect outlets.map((channel, outlet) => (Int(channel.number), outlet.role)) == [
    (101, :coarse(:pan, pan)),
    (102, :fine(:pan, pan)),
    (104, :coarse(:tilt, tilt)),
    (103, :fine(:tilt, tilt)),
    (106, :shutter(0, 255)),
    (107, :held(255)),
    (512, :held(40)),
  ]
  expect parse("{sample}\n{tower_patch.cut_text(" hold").0}").patches.outlets.size == 5
}

test "a patch may be anywhere below its lamp, even inside a route, and changes nothing else" {
  next = each("dark", "route", "0:00:01 ", "0:01:00.5")
  patches = parse("{sample}\n{tower_patch}").patches
  expect parse(sample.replace(next, "{tower_patch}\n{next}")) == Show { ..parse(sample), patches }
}

test "a mistake in a patch is named, with its line" {
  for (right, wrong, message) in [
    ("Tower", "Café", "there's no lamp 'Café' above this line"),
    ("e 3", "e 32768", "the universe must be a whole number from 0 to 32767, but is '32768'"),
    ("101", "0", "the address must be a whole number from 1 to 512, but is '0'"),
    ("1,2", "0,2", "a channel must be a whole number from 1 to 512, but is '0'"),
    ("412", "413", "channel 413 at address 101 is past 512"),
    ("1,2", "1", "expected two channels such as 1,2, but found '1'"),
    ("1,2", "1,1", "channel 3/101 is already used by Tower"),
    ("7=", "6=", "channel 3/106 is already used by Tower"),
    ("-270..270", "270..-269.99", "the pan travel doesn't cover the lamp's range"),
    ("125..-125", "0..109.99", "the tilt travel doesn't cover the lamp's range"),
    ("125..-125", "5..5", "the tilt travel doesn't cover the lamp's range"),
    (
      "125..",
      "721..",
      "tilt must be from -720 to 720, with at most 2 decimal places, but is '721'",
    ),
    ("closed 0", "closed 255", "'closed' and 'open' must have different values"),
    ("=40", "=256", "a value must be a whole number from 0 to 255, but is '256'"),
    ("=40", "", "expected a channel and value such as 7=255, but found '412'"),
    (" 7=255 412=40", "", "expected a value for 'hold', but the line ends"),
    ("hold ", "", "expected 'hold', but found '7=255'"),
  ] {
    expect patch_mistake_with(right, wrong) == "line 4: {message}"
  }

  expect mistake_with("lamp", "{tower_patch}\nlamp")
    == "line 3: there's no lamp 'Tower' above this line"
  expect mistake_with("0:01:00.5", "{tower_patch}\n{tower_patch.replace("e 3", "e 4")}\n0:01:00.5")
    == "line 8: the lamp 'Tower' already has a patch"
}

test "two lamps may have the same channel only in different universes" {
  gate = "{sample.lines()[2]}\n{tower_patch}".replace("Tower", "Gate")
  expect mistake_with("dark", "{tower_patch}\n{gate.replace("101", "95")}\ndark")
    == "line 6: channel 3/101 is already used by Tower"
  expect mistake_with("dark", "{tower_patch}\n{gate.replace("e 3", "e 4")}\ndark") == "no mistake"
}

test "a damaged patch is read or refused, and never crashes" (position: u16, inserted: Text) {
  at = Int(position) % tower_patch.size
  _ = patch_mistake_with(tower_patch, "{tower_patch[..at]}{inserted}{tower_patch[at + 1..]}")
}

type Ending = lf | cr | cr_lf
type Endings = List<(Ending, Bool)> where 1 <= it.size <= 8

// Ends the lines with each of the endings in turn, and gives some of them a comment.
fn rewritten(text: Str, endings: Endings) -> Text {
  var written = ""
  for index, line in text.lines() {
    (ending, has_comment) = endings[index % endings.size]
    written += if has_comment { "{line}# a remark" } else { line }

    // A blank line's LF would join the CR before it.
    if written.ends_with("\r") { written += " " }
    written += match ending {
      :lf => "\n"
      :cr => "\r"
      :cr_lf => "\r\n"
    }
  }

  written
}

test "however its lines end, a show is the same, and so is each line's number" (endings: Endings) {
  whole = "{sample}\n{tower_patch}"
  expect parse(rewritten(whole, endings)) == parse(whole)
  for index in 0..whole.lines().size {
    var lines = whole.lines()
    lines.insert(index, "patch Nobody")
    expect parse(rewritten(lines.join("\n"), endings)) fails Mistake(mistake)
      and mistake.line == index + 1
  }
}

test "nothing that may look like the end of a line can hide the next one" {
  (ending, remark) =
    (each("\u{b}", "\u{c}", "\u{85}", "\u{2028}", "\u{2029}"), each("", " # a remark"))
  lines = "{sample}\n{tower_patch}".lines()
  for index in 1..lines.size {
    text = "{lines[..index].join("\n")}{remark}{ending}{lines[index..].join("\n")}"
    show = parse(text) catch mistake {
      expect not lines[index - 1].has('#') and remark == "" or mistake.line == index
      continue
    }

    expect remark == "" and show == parse(lines.join("\n"))
  }
}

test "a comment may hold anything else" (remark: Text) {
  kept = remark.chars.list().filter(c => c is not '\n'..='\r' | '\u{85}' | '\u{2028}' | '\u{2029}')
  expect parse(sample.replace("frames a second", kept.map(c => "{c}").join(""))) == parse(sample)
}
