// These tests run the real main on a simulated machine, beside a node that records what it's sent.
import sim
import server/scenarios { CommandResult, HostProcess, main_host, run_command, start_command }
import server/scenarios { wait, write_file }
import ./helpers { laps, no_flip, planned, run_rig, show_of }
import ./main

data Packet { at: MonotonicTime, bytes: List<u8> }

type Recording { all: List<Packet> = [] }

shared port Node = Recording { hear, heard }

fn Recording.hear(edit self, take packet: Packet) { @all.push(packet) }

fn Recording.heard(self) -> List<Packet> { @all }

with Node = Recording {}

fn listen() {
  :ok(socket) = Udp.listen("127.0.0.1", 6454) else panic("the port is free")
  loop {
    var bytes = List<u8>()
    if Udp.receive(socket, edit bytes, 2000) is not :ok(_, _) { return }
    Node.hear(Packet { at: Clock.monotonic(), bytes })
  }
}

// Ann keeps moving, so each of the frames 1 to 61 differs. The lead-in is 9 frames.
const walk = """
  rate 10
  lamp Gate at 0,0 height 10 facing 0 pan -100..100 speed 1000 tilt 0..100 speed 300 beam 6
  lamp Hall at 40,0 height 10 facing 180 pan -100..100 speed 1000 tilt 0..100 speed 300 beam 6
  patch Gate universe 300 address 101 pan 1,2 -270..270 tilt 3,4 -125..125 shutter 6 closed 0 open 255 hold 7=40
  patch Hall universe 2 address 508 pan 1,2 270..-270 tilt 3,4 0..100 shutter 5 closed 255 open 32
  route Ann height 0
  20:00:00 10,-6
  20:00:06 10,6
  route Bob height 0
  20:00:00 30,-6
  20:00:06 30,6
  """

// The frames that `dmx` prints, as the values of the universes 2 and 300, one after the other.
fn printed_frames() -> List<List<u8>> {
  rows = run_command("dmx a.show").stdout.lines().map(row => row.split(',').map(cell => "{cell}"))
  rows[1..].map(row => {
    var values = List.filled(1024, u8(0))
    for column in 1..row.size {
      (universe, some(number)) = rows[0][column].cut('/') else panic("it heads a channel")
      at = (number.to_int() else panic("it's a number")) - 1 + if universe == "2" { 0 } else { 512 }
      values[at] = u8(row[column].to_int() else panic("it's a value"))
    }

    values
  })
}

fn shut(frame: [u8]) -> List<u8> {
  var values = copy frame
  (values[511], values[512 + 105]) = (255, 0)
  values
}

// A sending, with the position of its frame. One that's closed has the first that it could be.
data Heard { ms: Int, frame: Int, is_open: Bool }

// Expects every sending to have the right headers, and the values of one of `dmx`'s frames. If
// `play` was run twice, `restart` is the position of the second run's first sending.
fn sendings(restart: Int = 0) -> List<Heard> {
  (frames, packets) = (printed_frames(), Node.heard())
  expect packets.size % 2 == 0
  List.filled_by(packets.size / 2, i => {
    (low, high) = (packets[2 * i].bytes, packets[2 * i + 1].bytes)
    in_run = if i < restart { i } else { i - restart }
    start = concat(["Art-Net", [0, 0, 0x50, 0, 14, u8(in_run % 255 + 1), 0]])
    expect low[..18] == start + [2, 0, 2, 0] and high[..18] == start + [44, 1, 2, 0]
    values = concat([low[18..], high[18..]])
    is_open = values != shut(values)
    found = frames.find_where(frame => values == if is_open { frame } else { shut(frame) })
    Heard {
      ms: (packets[2 * i].at - packets[0].at).ms(),
      frame: found else panic("sending {i} isn't a frame"),
      is_open,
    }
  })
}

// Writes a run of open frames as 1-5, and one that's held closed for three sendings as (5)x3.
fn story(heard: [Heard]) -> Text {
  var words = List<Text>(), first = 0
  for i, one in heard {
    if heard.get(i + 1) is some(next)
        and next.is_open == one.is_open
        and next.frame == one.frame + Int(one.is_open) {
      continue
    }

    words.push(
      if one.is_open { "{heard[first].frame}-{one.frame}" } else { "({one.frame})x{i + 1 - first}" }
    )
    first = i + 1
  }

  words.join(" ")
}

fn with_part(show: Str, options: Str, scene: fn(HostProcess)) {
  scenarios.run(main.main, autostart: false, files: [("a.show", show)], beside: listen, () => {
    scene(start_command("play a.show --to 127.0.0.1 {options}"))
  })
}

fn with_player(show: Str, scene: fn(HostProcess)) { with_part(show, "", scene) }

fn expect_end(process: HostProcess, exit_code: Int, printed: Str) {
  expect process.wait_for_exit(1h) == exit_code
  expect process.stdout() == printed and process.stderr() == ""
}

test "a show is led in, played by the clock and left closed" with scenarios {
  with_player(walk, process => {
    if each(true, false) { process.type_text("go\n") } else { process.close_input() }
    expect_end(process, 0, "ready after 0.900 s\ndone\n")
    heard = sendings()
    expect story(heard) == "(0)x9 1-61 (61)x6"
    expect heard.map(one => one.ms) == List.filled_by(76, i => 100 * i)
  })
}

test "it waits for a whole line, with no blackout for a stall meanwhile" with scenarios {
  with_player(walk, process => {
    process.type_text("go")
    wait(850ms)
    expect process.stdout() == ""
    wait(100ms)
    expect process.stdout() == "ready after 0.900 s\n"
    main_host().pause(2s)
    wait(32s + 50ms)
    process.type_text("\n")
    expect_end(process, 0, "ready after 0.900 s\ndone\n")
    expect story(sendings()) == "(0)x311 1-61 (61)x6"
  })
}

test "a signal closes the shutters where they stand, and more don't cut that short" with scenarios {
  signal: SignalKind = each(:int, :term, :hup, :quit, :usr1, :usr2, :alrm, :vtalrm, :prof, :xcpu)
  sim.set_max_delay(0ms)  // Otherwise reading the show takes 2 ms.
  with_player(walk, process => {
    process.close_input()
    wait(2050ms)
    for _ in 0..2 {
      process.signal(signal)
      wait(300ms)
    }

    expect_end(process, signal.exit_code(), "ready after 0.900 s\nstopped at 20:00:01.100\n")
    heard = sendings()
    expect story(heard) == "(0)x9 1-12 (12)x6"
    expect heard.last_items(6).map(one => one.ms) == [2050, 2150, 2250, 2350, 2450, 2550]
  })
}

test "it sends nothing for a bad --to or part, a lamp with no patch or a rate over 44"
    with scenarios {
  scenarios.run(main.main, autostart: false, files: [("a.show", walk)], beside: listen, () => {
    for to in ["", "--to", "--to :6454", "--to 127.0.0.1:", "--to 127.0.0.1:0", "--to a:65536"] {
      expect run_command("play a.show {to}") is CommandResult { exit_code: 2, stdout: "", .. }
    }

    for part in ["--from 20:00", "--until 20:00:06.15", "--from 20:00:02 --until 20:00:02"] {
      expect run_command("play a.show --to 127.0.0.1 {part}")
        is CommandResult { exit_code: 2, stdout: "", .. }
    }

    for (right, wrong, message) in [
      ("rate 10", "rate 45", "the rate is 45, but DMX allows only 44"),
      ("patch Hall", "#", "there's no patch for Hall"),
    ] {
      write_file("a.show", walk.replace(right, wrong))
      expect run_command("play a.show --to 127.0.0.1:6454", input: "\n")
        == CommandResult { exit_code: 1, stderr: "spotlights: {message}\n" }
    }

    expect Node.heard().is_empty()
  })
}

test "a short stall skips nothing, and is made up gently" with scenarios {
  sim.set_max_delay(0ms)
  with_player(walk, process => {
    process.close_input()
    wait(1950ms)
    main_host().pause(550ms)
    expect_end(process, 0, "ready after 0.900 s\ndone\n")
    heard = sendings()
    expect story(heard) == "(0)x9 1-61 (61)x6"
    expect heard[20..].map(one => one.ms)
      == List.filled_by(56, i => max(2500 + 90 * i, 2000 + 100 * i))
  })
}

test "a long stall is a blackout, and the show rejoins the clock" with scenarios {
  sim.set_max_delay(0ms)
  with_player(walk, process => {
    process.close_input()
    wait(1950ms)
    main_host().pause(600ms)
    expect_end(process, 0, "ready after 0.900 s\nblackout 20:00:01.000 to 20:00:02.700\ndone\n")
    heard = sendings()
    expect story(heard) == "(0)x9 1-11 (11)x1 (28)x9 28-61 (61)x6"
    expect heard[20].ms == 2550 and heard[21].ms == 2700
    expect heard.all(one => not one.is_open or one.ms == 800 + 100 * one.frame)
  })
}

test "a signal in a blackout or in the ending still stops it" with scenarios {
  (delay, news, sent) = each(
    (1s, "blackout 20:00:01.000 to 20:00:02.700\nstopped at 20:00:02.700", "(28)x9"),
    (
      5300ms,
      "blackout 20:00:01.000 to 20:00:02.700\nstopped at 20:00:06.100",
      "(28)x9 28-61 (61)x12",
    ),
  )
  with_player(walk, process => {
    process.close_input()
    wait(1950ms)
    main_host().pause(600ms)
    wait(delay)
    process.signal(:term)
    expect_end(process, 143, "ready after 0.900 s\n{news}\n")
    expect story(sendings()) == "(0)x9 1-11 (11)x1 {sent}"
  })
}

test "the ending lasts half a second, even if the last frame has nothing to close" with scenarios {
  with_player(walk, process => {
    process.close_input()
    wait(5050ms)
    main_host().pause(900ms)
    expect_end(process, 0, "ready after 0.900 s\nblackout 20:00:04.100 to 20:00:06.100\ndone\n")
    heard = sendings()
    expect story(heard) == "(0)x9 1-42 (42)x1 (61)x15"
    expect heard.last_items(6).map(one => one.ms) == [7000, 7100, 7200, 7300, 7400, 7500]
  })
}

test "once it has said that it's done, a signal ends it as it would any program" with scenarios {
  with_player(walk, process => {
    process.close_input()
    wait(7s)
    while not process.stdout().ends_with("done\n") { wait(1ms) }
    process.signal(:int)
    expect_end(process, 130, "ready after 0.900 s\ndone\n")
    expect story(sendings()) == "(0)x9 1-61 (61)x6"
  })
}

test "a reader that goes away doesn't stop the show" with scenarios {
  with_player(walk, process => {
    process.close_output()
    process.close_input()
    expect process.wait_for_exit(1m) == 2
    expect story(sendings()) == "(0)x9 1-61 (61)x6"
  })
}

// The frames 21 to 41, which are all lit.
const middle = "--from 20:00:02 --until 20:00:04"

test "a part is led in and left closed, even where it starts or ends lit" with scenarios {
  (options, sent, count) = each(
    (middle, "(21)x9 21-41 (41)x6", 36),
    ("--from 20:00:05.9", "(60)x9 60-61 (61)x6", 17),
    ("--from 20:00:00 --until 20:00:00.1", "(0)x9 1-2 (2)x6", 17),
    ("--until 20:00:00", "(0)x9 1-1 (0)x6", 16),
  )
  with_part(walk, options, process => {
    process.close_input()
    expect_end(process, 0, "ready after 0.900 s\ndone\n")
    heard = sendings()
    expect story(heard) == sent
    expect heard.map(one => one.ms) == List.filled_by(count, i => 100 * i)
  })
}

test "a part that starts lit stays closed through the wait" with scenarios {
  with_part(walk, middle, process => {
    wait(2950ms)
    expect process.stdout() == "ready after 0.900 s\n"
    process.type_text("\n")
    expect_end(process, 0, "ready after 0.900 s\ndone\n")
    expect story(sendings()) == "(21)x30 21-41 (41)x6"
  })
}

test "a blackout rejoins no later than the part's last frame" with scenarios {
  with_part(walk, middle, process => {
    process.close_input()
    wait(1950ms)
    main_host().pause(each(600ms, 30m))
    expect_end(process, 0, "ready after 0.900 s\nblackout 20:00:03.000 to 20:00:04.000\ndone\n")
    expect story(sendings()) == "(21)x9 21-31 (31)x1 (41)x9 41-41 (41)x6"
  })
}

test "a signal closes a part at once, from its lead-in to its lit last frame" with scenarios {
  (ms, printed, sent) = each(
    (250, "stopped at 20:00:02.000", "(21)x9"),
    (2950, "ready after 0.900 s\nstopped at 20:00:04.000", "(21)x9 21-41 (41)x6"),
  )
  sim.set_max_delay(0ms)
  with_part(walk, middle, process => {
    process.close_input()
    wait(1ms * ms)
    process.signal(:int)
    expect_end(process, 130, "{printed}\n")
    heard = sendings()
    expect story(heard) == sent and heard.last_items(6)[0].ms == ms
  })
}

test "a show that was stopped goes on from the time that it printed" with scenarios {
  with_player(walk, process => {
    process.close_input()
    wait(2050ms)
    process.signal(:int)
    expect process.wait_for_exit(1m) == 130
    time = "{process.stdout().cut_text("stopped at ").1 else panic("it was stopped")}"
    expect run_command("play a.show --to 127.0.0.1 --from {time.trim()}")
      == CommandResult { stdout: "ready after 0.900 s\ndone\n" }
    expect story(sendings(restart: 27)) == "(0)x9 1-12 (12)x15 12-61 (61)x6"
  })
}

// Plays frames that Hall's pan travel has only the first half of, which no show file could ask for.
fn play_wrong_frames() -> u8 {
  show = show_of(walk.replace("180 pan -100..", "180 pan 0..").replace("270..-270", "270..0"))
  (file, _) = run_rig(show_of(walk), planned(show_of(walk)))
  :ok(socket) = Udp.connect("127.0.0.1", 6454) else return 2
  _ = play(show, Reader(file), show.frames(), socket) catch _ { return 101 }
  0
}

test "a panic in the middle of the show closes the shutters too" with scenarios {
  sim.allow_panics(1)
  scenarios.run(play_wrong_frames, autostart: false, beside: listen, () => {
    expect run_command("") is CommandResult { exit_code: 101, .. }
    shutters = Node.heard().chunks(2).map(pair => (pair[0].bytes[529], pair[1].bytes[123]))
    expect shutters
      == List.filled(9, (u8(255), u8(0)))
        + List.filled(31, (u8(32), u8(255)))
        + List.filled(6, (u8(255), u8(0)))
  })
}

test "a lamp that's unwinding at full speed isn't hurried to catch up" with scenarios {
  patch =
    "patch A universe 0 address 1 pan 1,2 -270..270 tilt 3,4 0..90 shutter 5 closed 0 open 255"
  with_player("lamp A at 0,0 {no_flip}\n{patch}\nroute R height 0\n{laps(2)}", process => {
    process.close_input()
    wait(6s + 15s)
    main_host().pause(450ms)
    expect_end(process, 0, "ready after 6.000 s\ndone\n")

    // A motor that makes for each value at 90 degrees a second is there when the next one comes.
    (heard, per_value) = (Node.heard(), 540.0 / 65535.0)
    var pan = F64(heard[0].bytes.be16(18) else panic("it's whole"))
    for i in 1..heard.size {
      goal = F64(heard[i - 1].bytes.be16(18) else panic("it's whole"))
      reach = (heard[i].at - heard[i - 1].at).float_seconds() * 90.0 / per_value
      pan += (goal - pan).clamp(-reach, reach)
      expect (goal - pan).abs() <= 0.002 * 90.0 / per_value + 1.0
    }

    // The last frame is on time again.
    expect heard[heard.size - 14].at - heard[0].at == 6s + 40s + 40ms
  })
}

type Ms = Int where 0 <= it <= 1500
type Upset = stall(Ms) | line | interrupt
type Upsets = List<(Ms, Upset)> where it.size <= 8

// `part` has the positions of the first and last frames that the options ask for.
fn expect_safe(options: Str, part: Span, upsets: Upsets) {
  with_part(walk, options, process => {
    wait(50ms)
    var is_stopped_when_done = false
    for (delay, upset) in upsets {
      wait(1ms * delay)
      if process.exit_code() is not none { break }
      if upset is :interrupt and process.stdout().ends_with("done\n") {
        is_stopped_when_done = true
      }

      match upset {
        :stall(ms) => main_host().pause(1ms * ms)
        :line => process.type_text("\n")
        :interrupt => process.signal(:int)
      }
    }

    process.close_input()
    exit_code = process.wait_for_exit(1m)
    is_done = process.stdout().ends_with("done\n")
    expect exit_code == if is_done and not is_stopped_when_done { 0 } else { 130 }
    heard = sendings()
    for i, one in heard {
      // Once they're closed, the frames 0 and 1 look alike.
      lowest = if one.is_open or 1 < part.first { part.first } else { 0 }
      expect lowest <= one.frame <= part.last
      if not one.is_open { continue }
      before = heard[i - 1]
      if before.is_open {
        expect before.frame == one.frame - 1 and one.ms - before.ms >= 90
      } else {
        // The first frame is the second with its shutters closed.
        held = if one.frame == 1 { 0 } else { one.frame }
        other = heard[..i].find_last_where(earlier => earlier.is_open or earlier.frame != held)
        expect one.ms - heard[(other else -1) + 1].ms >= 900

        // Only a blackout leaves out any of a lead-in's repeats.
        expect other is not none or i >= 9
      }
    }

    ending = heard.last_items(6)
    expect ending.all(one => not one.is_open and one.frame == ending[0].frame)
    expect ending[5].ms - ending[0].ms >= 500
  })
}

test "whatever happens, a shutter opens only in its turn, and ends closed" (upsets: Upsets)
    with scenarios {
  expect_safe("", Span { first: 0, last: 62 }, upsets)
}

type Position = Int where 0 <= it <= 61

test "the same goes for any part, and no frame from outside it is sent" (
  a: Position,
  b: Position,
  upsets: Upsets,
) with scenarios {
  part = Span { first: min(a, b), last: max(a, b) + 1 }
  (from, until) = (time_text(719_999 + part.first, 10), time_text(719_999 + part.last, 10))
  expect_safe("--from {from} --until {until}", part, upsets)
}

// The walk takes a minute, and the lead-in is 12 s.
const stroll = walk.replace("20:00:06", "20:01:00").replace("speed 1000", "speed 45")

// Stalls `play` again and again until it ends, or for a few minutes.
fn stutter(process: HostProcess, period: Duration, length: Duration) {
  end = Clock.monotonic() + 4m
  while process.exit_code() is none and Clock.monotonic() < end {
    wait(period)
    main_host().pause(length)
  }
}

test "one long stall among short ones costs one blackout" with scenarios {
  sim.set_max_delay(0ms)
  with_player(stroll, process => {
    process.close_input()
    wait(13_950ms)
    main_host().pause(1s)
    stutter(process, 2s, 150ms)
    expect process.exit_code() == 0
    expect process.stdout() == "ready after 12.000 s\nblackout 20:00:01.900 to 20:00:15.100\ndone\n"
  })
}

test "a blackout that keeps starting over ends with the show" with scenarios {
  (options, end) = each(("", "20:01:00.100"), ("--until 20:00:30", "20:00:30.000"))
  with_part(stroll, options, process => {
    process.close_input()
    wait(11_950ms)
    stutter(process, 2s, 700ms)
    expect process.exit_code() == 0
    expect process.stdout() == "ready after 12.000 s\nblackout 20:00:01.900 to {end}\ndone\n"
    expect sendings().find_last_where(one => one.is_open) == 139
  })
}

type ShortMs = Int where 0 <= it < 500
type ShortStalls = List<(ShortMs, ShortMs)> where 3 <= it.size <= 12

// Each stall comes after a delay, once ordinary play has had time to make up for the one before.
fn stall_briefly(process: HostProcess, stalls: ShortStalls) {
  for (delay, length) in stalls {
    wait(1ms * delay)
    if process.exit_code() is not none { return }
    main_host().pause(1ms * length)
    wait(11ms * length + 200ms)
  }
}

test "stalls that ordinary play rides out never add to a long one's blackout" (
  long: Ms,
  stalls: ShortStalls,
) with scenarios {
  sim.set_max_delay(0ms)
  has_long_stall = each(false, true)
  with_part(stroll, "--until 20:00:25", process => {
    process.close_input()
    wait(13_950ms)
    if has_long_stall { main_host().pause(600ms + 1ms * long) }
    wait(600ms + 1ms * long)
    stall_briefly(process, stalls)
    expect process.wait_for_exit(1m) == 0
    expect process.stdout().count("blackout") == Int(has_long_stall)
    if not has_long_stall { return }

    // The lamps get a lead-in's time, and are dark for hardly any longer.
    heard = sendings()
    closing = heard[120..].find_where(one => not one.is_open) else panic("it blacked out")
    dark = heard[120 + closing..]
    opened = dark.first_where(one => one.is_open) else panic("it rejoined")
    expect dark[1].frame == opened.frame and opened.ms - dark[1].ms >= 12_000
    expect opened.ms - dark[0].ms <= 13_200
  })
}

test "however it stutters, it's done within a lead-in and an ending of the last frame's time" (
  running: Ms,
  length: Ms,
) with scenarios {
  period = 100ms + 1ms * (running + length)
  with_part(stroll, "--until 20:00:05", process => {
    process.close_input()
    while process.stdout().is_empty() { wait(10ms) }

    start = Clock.monotonic()
    stutter(process, period, 1ms * length)
    expect process.exit_code() == 0 and process.stdout().ends_with("done\n")

    // A stall may hold up the blackout's start, each end of its lead-in, and the ending's frames.
    expect Clock.monotonic() - start <= 5s + 12s + 1s + period * 11
    expect sendings().last_items(6).all(one => not one.is_open)
  })
}
