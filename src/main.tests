// These tests run the real main on a simulated machine.
import sim
import server/scenarios { CommandResult, check_concurrent, read_file, read_file_bytes }
import server/scenarios { run_command, start_command, write_file }

const tiny = """
  rate 2
  lamp A at 0,0 height 8 facing 0 pan -90..90 speed 90 tilt 0..90 speed 60 beam 6 reach 12
  route Ann height 0
  20:00:00 8,0
  20:00:01 8,2
  20:00:02 8,20
  """

const tiny_report = """
  1 lamp and 1 route, from 20:00:00.000 to 20:00:02.000
  Ann: 1 cue, unlit for 1.000 s
    unlit 20:00:01.000 to 20:00:02.000 (1.000 s), around 8.0,11.0
      A: out of reach

  """

fn with_tool(scene: fn()) {
  other = tiny.replace("8,20", "8,3")
  scenarios.run(main, autostart: false, files: [("tiny.show", tiny), ("other.show", other)], scene)
}

fn refusal(exit_code: u8, message: Str) -> CommandResult {
  CommandResult { exit_code, stderr: "spotlights: {message}\n" }
}

test "a show is planned, saved and read back" with scenarios {
  with_tool(() => {
    expect run_command("plan tiny.show") == CommandResult { stdout: tiny_report }
    expect run_command("plan tiny.show --out plan") == CommandResult { stdout: tiny_report }
    expect read_file("plan/report.txt") == tiny_report
    expect read_file("plan/cues.csv") == "on,off,lamp,route\n20:00:00.000,20:00:01.000,A,Ann\n"
    expect run_command("frames plan/frames.bin").stdout == """
      time,A pan,A tilt,A open
      19:59:59.500,0.00,45.00,0
      20:00:00.000,0.00,45.00,1
      20:00:00.500,7.13,45.22,1
      20:00:01.000,14.04,45.87,1
      20:00:01.500,14.04,45.87,0
      20:00:02.000,14.04,45.87,0
      20:00:02.500,14.04,45.87,0

      """
  })
}

test "the storyboard shows the moments that are asked for" with scenarios {
  with_tool(() => {
    expect run_command("plan tiny.show -o plan --at 20:00:02 --at 20:00:00.5").exit_code == 0
    svg = read_file("plan/storyboard.svg") else panic("it was saved")
    expect svg.count("<g ") == 2
      and svg.contains(">20:00:00.500<")
      and svg.contains(">20:00:02.000<")
    expect run_command("plan tiny.show -o plan --at 20:00:03")
      == refusal(2, "--at 20:00:03.000 is outside the show")
    expect run_command("plan tiny.show --at 20:00:01").stderr.contains("--at needs --out")
  })
}

test "each refusal has its message and its exit code" with scenarios {
  with_tool(() => {
    write_file("bad.show", "lamp")
    expect run_command("plan bad.show") == refusal(1, "line 1: expected a name, but the line ends")
    expect run_command("frames tiny.show")
      == refusal(1, "this isn't a frames file, or it's from another version")
    expect run_command("plan x") == refusal(2, "\"x\": no such file or folder")
    expect run_command("plan").exit_code == 2
    expect run_command("--help").stdout.contains("usage")

    write_file("report.txt", tiny)
    expect run_command("plan report.txt --out .")
      == refusal(2, "the output report.txt would overwrite the show file")
    expect read_file("report.txt") == tiny
  })
}

test "two plans for one folder at once act as if one ran after the other" with scenarios {
  with_tool(() => check_concurrent("plan tiny.show --out plan", "plan other.show --out plan"))
}

test "whatever fails, frames are never beside another plan's report" with scenarios {
  with_tool(() => {
    _ = run_command("plan other.show --out plan")
    (old_frames, old_report) = (read_file_bytes("plan/frames.bin"), read_file("plan/report.txt"))
    simulate(() => { _ = run_command("plan tiny.show --out plan") })
    if read_file_bytes("plan/frames.bin") is some(frames) {
      expect read_file("plan/report.txt")
        == if frames == old_frames { old_report } else { tiny_report }
    }
  })
}

test "a reader that goes away ends the tool with 141" with scenarios {
  with_tool(() => {
    process = start_command("plan tiny.show")
    process.close_output()
    expect process.wait_for_exit(1m) == 141
  })
}

const one_lamp = """
  rate 1
  lamp Gate at 0,0 height 10 facing 0 pan -100..100 speed 270 tilt 0..100 speed 90 beam 6
  patch Gate universe 0 address 101 pan 1,2 -270..270 tilt 3,4 -125..125 shutter 6 closed 0 open 255 hold 7=255 8=40
  route Dragon height 0
  20:00:00 10,0
  20:00:01 10,0
  20:00:02 0,10
  """

const three_lamps = """
  rate 2
  lamp Gate at 0,0 height 10 facing 0 pan -100..100 speed 180 tilt 0..100 speed 90 beam 6 reach 20
  lamp Hall at 100,0 height 10 facing 0 pan 0..90 speed 180 tilt 10..50 speed 90 beam 6 reach 20
  lamp Well at -100,0 height 10 facing 0 pan -90..0 speed 180 tilt 0..90 speed 90 beam 6 reach 20
  route Singer height 0
  20:00:00 0,-10
  20:00:01 0,-10
  patch Gate universe 10 address 508 pan 1,3 270..-270 tilt 2,4 125..-125 shutter 5 closed 255 open 32
  patch Well universe 2 address 6 pan 1,2 0..-90 tilt 3,4 0..180 shutter 5 closed 0 open 255
  patch Hall universe 2 address 1 pan 2,3 0..540 tilt 4,5 0..270 shutter 1 closed 7 open 8
  """

fn run_on(show: Str, arguments: Str) -> CommandResult {
  write_file("a.show", show)
  run_command(arguments, input: "\n")
}

test "dmx prints each frame's values, by universe and then channel" with scenarios {
  with_tool(() => {
    expect run_on(one_lamp, "dmx a.show") == CommandResult {
      stdout: """
        time,0/101,0/102,0/103,0/104,0/106,0/107,0/108
        19:59:59.000,128,0,174,20,0,255,40
        20:00:00.000,128,0,174,20,255,255,40
        20:00:01.000,128,0,174,20,255,255,40
        20:00:02.000,170,170,174,20,255,255,40
        20:00:03.000,170,170,174,20,0,255,40

        """,
    }

    expect run_on(three_lamps, "dmx a.show") == CommandResult {
      stdout: """
        time,2/1,2/2,2/3,2/4,2/5,2/6,2/7,2/8,2/9,2/10,10/508,10/509,10/510,10/511,10/512
        19:59:59.500,7,21,85,28,114,128,0,64,0,0,170,81,170,235,255
        20:00:00.000,7,21,85,28,114,128,0,64,0,0,170,81,170,235,32
        20:00:00.500,7,21,85,28,114,128,0,64,0,0,170,81,170,235,32
        20:00:01.000,7,21,85,28,114,128,0,64,0,0,170,81,170,235,32
        20:00:01.500,7,21,85,28,114,128,0,64,0,0,170,81,170,235,255

        """,
    }
  })
}

test "dmx refuses a bad patch, a lamp with none, and a rate over 44" with scenarios {
  with_tool(() => {
    expect run_on(one_lamp.replace("-270..270", "270..-99.99"), "dmx a.show")
      == refusal(1, "line 3: the pan travel doesn't cover the lamp's range")
    expect run_on(three_lamps.replace("patch Well", "#"), "dmx a.show")
      == refusal(1, "there's no patch for Well")
    expect run_on(three_lamps.replace("patch", "#"), "dmx a.show")
      == refusal(1, "there's no patch for Gate, Hall, Well")
    expect run_on(one_lamp.replace("rate 1", "rate 45"), "dmx a.show")
      == refusal(1, "the rate is 45, but DMX allows only 44")
    expect run_on(one_lamp.replace("rate 1", "rate 44"), "dmx a.show").exit_code == 0
  })
}

test "plan checks the patches that there are, and they change nothing that it saves"
    with scenarios {
  with_tool(() => {
    expect run_on(three_lamps.replace("address 6", "address 5"), "plan a.show")
      == refusal(1, "line 10: channel 2/5 is already used by Well")

    fast = three_lamps.replace("rate 2", "rate 50")
    printed = CommandResult {
      stdout: "3 lamps and 1 route, from 20:00:00.000 to 20:00:01.000\nSinger: 1 cue, lit throughout\n",
    }

    expect run_on(fast.cut_text("patch Well").0, "plan a.show -o patched") == printed
    expect run_on(fast.cut_text("patch").0, "plan a.show -o bare") == printed
    for name in Document.all.map(document => document.file) + [frames_name] {
      expect read_file_bytes("patched/{name}") is some(saved)
        and read_file_bytes("bare/{name}") == saved
    }
  })
}

test "play carries on though nothing listens" with scenarios {
  show = one_lamp.replace("rate 1", "rate 10").replace("speed 270", "speed 1000")
  with_tool(() => {
    expect run_on(show.replace("speed 90", "speed 300"), "play a.show --to 127.0.0.1:46454")
      == CommandResult { stdout: "ready after 0.900 s\ndone\n" }
  })
}

const three_acts = """
  rate 2
  lamp Gate at 0,0 height 10 facing 0 pan -100..100 speed 540 tilt 0..100 speed 250 beam 6
  patch Gate universe 0 address 1 pan 1,2 -270..270 tilt 3,4 -125..125 shutter 5 closed 0 open 255
  route Singer height 0
  20:00:00 0,-10
  20:00:01 0,-10
  route Dragon height 0
  20:30:00 10,0
  20:30:01 10,0
  route Stilts height 0
  21:00:00 0,10
  21:00:01 0,10
  """

test "dmx prints just the part, with the moves that the whole plan makes in it" with scenarios {
  with_tool(() => {
    expect run_on(three_acts, "dmx a.show --from 20:59:59") == CommandResult {
      stdout: """
        time,0/1,0/2,0/3,0/4,0/5
        20:59:59.000,170,170,174,20,0
        20:59:59.500,170,170,174,20,0
        21:00:00.000,170,170,174,20,255
        21:00:00.500,170,170,174,20,255
        21:00:01.000,170,170,174,20,255
        21:00:01.500,170,170,174,20,0

        """,
    }

    expect run_on(three_acts, "dmx a.show --until 20:00:02.5") == CommandResult {
      stdout: """
        time,0/1,0/2,0/3,0/4,0/5
        19:59:59.500,85,85,174,20,0
        20:00:00.000,85,85,174,20,255
        20:00:00.500,85,85,174,20,255
        20:00:01.000,85,85,174,20,255
        20:00:01.500,85,85,174,20,0
        20:00:02.000,128,0,174,20,0
        20:00:02.500,128,0,174,20,0

        """,
    }

    expect run_on(three_acts, "dmx a.show --from 20:29:59.25 --until 20:30:02.249")
      == CommandResult {
        stdout: """
          time,0/1,0/2,0/3,0/4,0/5
          20:29:59.500,128,0,174,20,0
          20:30:00.000,128,0,174,20,255
          20:30:00.500,128,0,174,20,255
          20:30:01.000,128,0,174,20,255
          20:30:01.500,128,0,174,20,0
          20:30:02.000,170,170,174,20,0

          """,
      }
  })
}

test "any two times that dmx prints give the rows from the one to the other" with scenarios {
  // The frames may start before 0:00:00, which can't be named, or go on to 48:00:01.
  (rate, start, end) =
    each((3, "20:00:00", "20:00:01"), (44, "0:00:00", "0:00:00.1"), (1, "47:59:57", "47:59:59.999"))
  lamp = one_lamp.cut_text("20:00:00").0.replace("rate 1", "rate {rate}")
  with_tool(() => {
    whole = run_on("{lamp}{start} 10,0\n{end} 10,1", "dmx a.show").stdout
    (heading, rows) = (whole.lines()[0], whole.lines()[1..])
    expect rows.size >= 6
    for last in 1..rows.size {
      for first in 0..last {
        (from, until) = (rows[first].cut(',').0, rows[last].cut(',').0)
        options = if from.starts_with("-") { "" } else { "--from {from}" }
        expect run_command("dmx a.show {options} --until {until}")
          == CommandResult { stdout: "{heading}\n{rows[first..=last].join("\n")}\n" }
      }
    }
  })
}

const unreadable = "must be the time of a frame, such as 20:00:04.100"
const too_soon = "--until must be at least a frame after the part's first"

const bad_parts: List<(Text, Text)> = [
  ("--until 21:00:01.75", "--until 21:00:01.750 is outside the show's frames"),
  ("--until 19:59:59.249", "--until 19:59:59.249 is outside the show's frames"),
  ("--from 19:59:59.249 --until 20:30:00", "--from 19:59:59.249 is outside the show's frames"),
  ("--from 48:00:00 --until 20:30:00", "--from 48:00:00.000 is outside the show's frames"),
  ("--from 21:00:01.5", "--from must be at least a frame before the show's last"),
  ("--from 21:00:01.5 --until 21:00:01.5", too_soon),
  ("--from 20:10:00 --until 20:10:00.2", too_soon),
  ("--from 20:10:00 --until 20:09:00", too_soon),
  ("--until 19:59:59.5", too_soon),
]

test "a bad part is refused, with the option's name" with scenarios {
  command = each("dmx a.show", "play a.show --to 127.0.0.1:46454")
  with_tool(() => {
    for (options, message) in bad_parts {
      expect run_on(three_acts, "{command} {options}") == refusal(2, message)
    }

    for option in ["--from", "--until"] {
      for time in ["soon", "20:10", "20:10:00.0001", "49:00:00", "-0:00:00.500"] {
        result = run_on(three_acts, "{command} {option} {time}")
        expect result is CommandResult { exit_code: 2, stdout: "", .. }
        expect result.stderr.contains("{option} {unreadable}")
      }
    }
  })
}

test "play plays a part, with the whole show's lead-in" with scenarios {
  options = each("--from 20:59:59", "--from 19:59:59.500 --until 20:00:02")
  with_tool(() => {
    expect run_on(three_acts, "play a.show --to 127.0.0.1:46454 {options}")
      == CommandResult { stdout: "ready after 1.000 s\ndone\n" }
  })
}

const high_lamp = "lamp A at 0,0 height 8 facing 0 pan -270..270 speed 90 tilt -125..125 speed 60"
const ponies = "dark Ponies height 2 corners 8,-2 12,-2 12,2 8,2"
const past_the_ponies = "route W height 1.5\n20:00:00 10,-1\n20:00:10 10,1\n"

fn expect_report(show: Str, report: Str) {
  expect run_on(show, "plan a.show") == CommandResult { stdout: "{report}\n" }
}

test "a lone carriage return ends a line, and a comment can't hide one that follows"
    with scenarios {
  with_tool(() => {
    expect_report(
      "{high_lamp} beam 10\n# the ponies\r{ponies}\n{past_the_ponies}",
      """
        1 lamp and 1 route, from 20:00:00.000 to 20:00:10.000
        W: 0 cues, unlit for 10.000 s
          unlit 20:00:00.000 to 20:00:10.000 (10.000 s), around 10.0,0.0
            A: would light Ponies
        """,
    )
    expect run_on("{high_lamp} beam 10\r\n# one\r# two\n\rbogus\n{past_the_ponies}", "plan a.show")
      == refusal(1, "line 5: expected rate, lamp, patch, dark or route, but found 'bogus'")
    expect run_on(
      "{high_lamp} beam 10\n# the ponies\u{2028}{ponies}\n{past_the_ponies}",
      "plan a.show",
    ) == refusal(1, "line 2: a comment can't hold U+2028, which may look like the end of a line")
  })
}

test "a lamp whose reach just gets down to a walker doesn't follow them beyond it" with scenarios {
  reach = each("reach 8", "reach 8.001")
  with_tool(() => {
    expect_report(
      """
        rate 10
        lamp A at 0,0 height 8 facing 0 pan -60..60 speed 90 tilt -110..110 speed 20 beam 25 {reach}
        route V height 1.5
          20:00:48 -30,5
          20:01:10 0,0
        route W height 0
          20:00:50 0,0
          20:00:52 -4,15
          20:01:06 1,53
        """,
      """
        1 lamp and 2 routes, from 20:00:48.000 to 20:01:10.000
        V: 1 cue, unlit for 18.700 s
          unlit 20:00:48.000 to 20:01:06.700 (18.700 s), around -17.3,2.9
            A: out of reach
        W: 0 cues, unlit for 16.000 s
          unlit 20:00:50.000 to 20:01:06.000 (16.000 s), around -1.9,31.3
            A: out of reach
        """,
    )
    expect_report(
      """
        lamp A at 0,0 height 8 facing 0 pan -270..270 speed 90 tilt -60..60 speed 60 beam 6 {reach}
        lamp B at 30,20 height 8 facing 0 pan -270..270 speed 90 tilt -125..125 speed 60 beam 6
        route W height 0
          20:00:00 0,0
          20:00:01 1,0
          20:01:00 20,-40
        """,
      "2 lamps and 1 route, from 20:00:00.000 to 20:01:00.000\nW: 1 cue, lit throughout",
    )
    expect_report(
      "{high_lamp} beam 6 {reach}\nroute W height 0\n20:00:00 0,0\n20:01:00 60,0",
      """
        1 lamp and 1 route, from 20:00:00.000 to 20:01:00.000
        W: 0 cues, unlit for 60.000 s
          unlit 20:00:00.000 to 20:01:00.000 (60.000 s), around 30.0,0.0
            A: out of reach
        """,
    )
  })
}

test "someone who walks straight under a lamp stays lit" with scenarios {
  with_tool(() => {
    expect_report(
      "rate 44\n{high_lamp} beam 10\nroute W height 1.5\n20:00:00 -7,-1\n20:00:14 7,1",
      "1 lamp and 1 route, from 20:00:00.000 to 20:00:14.000\nW: 1 cue, lit throughout",
    )
    expect_report(
      "{high_lamp} beam 10\nroute W height 1.5\n20:00:00 -5,-1\n20:00:51 5,1",
      "1 lamp and 1 route, from 20:00:00.000 to 20:00:51.000\nW: 1 cue, lit throughout",
    )
  })
}

const past_midnight = """
  rate 2
  lamp West at 0,0 height 5 facing 0 pan -90..90 speed 90 tilt 0..90 speed 60 beam 6 reach 7
  lamp East at 8,0 height 5 facing 180 pan -90..90 speed 90 tilt 0..90 speed 60 beam 6 reach 7.5
  route Dragon height 0
    23:59:59 1,0
    24:00:02 7,0
  """

test "a handover after midnight is saved, with both lamps on for half a second" with scenarios {
  with_tool(() => {
    expect run_on(past_midnight, "plan a.show --out plan") == CommandResult {
      stdout: "2 lamps and 1 route, from 23:59:59.000 to 24:00:02.000\nDragon: 2 cues, lit throughout\n",
    }

    expect run_command("frames plan/frames.bin") == CommandResult {
      stdout: """
        time,West pan,West tilt,West open,East pan,East tilt,East open
        23:59:58.500,0.00,11.31,0,0.00,45.00,0
        23:59:59.000,0.00,11.31,1,0.00,45.00,0
        23:59:59.500,0.00,21.80,1,0.00,45.00,0
        24:00:00.000,0.00,30.96,1,0.00,45.00,1
        24:00:00.500,0.00,38.66,1,0.00,38.66,1
        24:00:01.000,0.00,38.66,0,0.00,30.96,1
        24:00:01.500,0.00,38.66,0,0.00,21.80,1
        24:00:02.000,0.00,38.66,0,0.00,11.31,1
        24:00:02.500,0.00,38.66,0,0.00,11.31,0

        """,
    }

    expect run_command("frames plan/cues.csv")
      == refusal(1, "this isn't a frames file, or it's from another version")
    expect run_command("plan a.show --out plan --at 24:00:03")
      == refusal(2, "--at 24:00:03.000 is outside the show")
  })
}

test "a later route's gap includes the time to turn to an earlier one and back" with scenarios {
  with_tool(() => {
    expect_report(
      """
        rate 1
        lamp A at 0,0 height 8 facing 0 pan -10..100 speed 45 tilt 0..90 speed 60 beam 6
        route First height 0
          20:00:06 8,0
          20:00:08 8,0
        route Second height 0
          20:00:00 0,8
          20:00:14 0,8
        """,
      """
        1 lamp and 2 routes, from 20:00:00.000 to 20:00:14.000
        First: 1 cue, lit throughout
        Second: 2 cues, unlit for 10.000 s
          unlit 20:00:02.000 to 20:00:12.000 (10.000 s), around 0.0,8.0
            A: lighting First
        """,
    )
  })
}

test "a lone lamp unwinds once for someone who goes round it nearly twice" with scenarios {
  lap = ["10,0", "10,10", "0,10", "-10,10", "-10,0", "-10,-10", "0,-10", "10,-10"]
  waypoints = List.filled_by(15, second => "20:00:{second.zero_pad(2)} {lap[second % 8]}")
  with_tool(() => {
    expect_report(
      """
        rate 1
        lamp A at 0,0 height 8 facing 0 pan -10..370 speed 90 tilt 0..90 speed 60 beam 6
        route Round height 0
        {waypoints.join("\n")}
        """,
      """
        1 lamp and 1 route, from 20:00:00.000 to 20:00:14.000
        Round: 2 cues, unlit for 4.000 s
          unlit 20:00:08.000 to 20:00:12.000 (4.000 s), around 0.0,10.0
            A: repositioning, or not free for long enough
        """,
    )
  })
}

test "a lamp that can't turn far enough is told from one that can't turn fast enough"
    with scenarios {
  with_tool(() => {
    expect_report(
      """
        rate 1
        lamp Stiff at 0,10 height 8 facing 90 pan -20..20 speed 90 tilt 0..90 speed 60 beam 6
        lamp Slow at 0,-10 height 8 facing 90 pan -60..60 speed 1 tilt 0..90 speed 60 beam 6
        route Runner height 0
          20:00:00 -4,0
          20:00:02 4,0
        """,
      """
        2 lamps and 1 route, from 20:00:00.000 to 20:00:02.000
        Runner: 0 cues, unlit for 2.000 s
          unlit 20:00:00.000 to 20:00:02.000 (2.000 s), around 0.0,0.0
            Stiff: outside the turning range
            Slow: too fast to follow
        """,
    )
  })
}

test "a waypoint is checked against the one before, across a comment, a patch and a blank line"
    with scenarios {
  show = """
    rate 2
    lamp A at 0,0 height 8 facing 0 pan -90..90 speed 90 tilt 0..90 speed 60 beam 6
    route W height 0
      20:00:00 8,0
    # The patch doesn't end the route.
    patch A universe 0 address 1 pan 1,2 -270..270 tilt 3,4 -125..125 shutter 5 closed 0 open 255

      20:00:00.2 8,1
    """
  with_tool(() => {
    expect run_on(show, "plan a.show")
      == refusal(1, "line 8: a waypoint must be at least a frame later than the one before")
  })
}

const readme: [u8] = embed "../README.md"
const first_show: [u8] = embed "../examples/first.show"

fn indented(text: Str) -> Text {
  text.lines().map(line => if line.is_empty() { "\n" } else { "    {line}\n" }).join("")
}

test "README.md shows the first example as it is, and all that it prints" with scenarios {
  with_tool(() => {
    result = run_on(first_show.utf8_lossy(), "plan a.show --out first")
    expect result.exit_code == 0
    for text in [first_show.utf8_lossy(), result.stdout] {
      expect readme.contains("\n\n{indented(text)}\n")
    }
  })
}
