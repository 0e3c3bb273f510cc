import ./helpers { show_of }

// Plays the ticks 0 to 20, at 10 a second with a lead-in of 3. Each sending goes when it's due, but
// for the stalls, which are by its position. A closed frame is written in brackets.
fn played(go_at: Int, stalls: [(Int, Duration)], starts_lit: Bool = false) -> Text {
  var player = Player(10, Span { first: 0, last: 20 }, 3, starts_lit)
  var now = Clock.monotonic(), words = List<Text>(), count = 0
  while not player.is_over() {
    last_sent = now
    now = max(now, player.due(last_sent) else now + 100ms)
    if stalls.first_where(stall => stall.0 == count) is some((_, length)) { now += length }
    (sending, news) = player.next(now, last_sent, count >= go_at)
    if news is :ready { words.push("ready") }
    if news is :blackout(from, to) { words.push("blackout:{from}:{to}") }
    words.push(if sending is :planned(tick) { "{tick}" } else { "({sending.tick()})" })
    count += 1
  }

  words.join(" ")
}

fn ticks(first: Int, last: Int) -> Text {
  List.filled_by(last - first + 1, i => "{first + i}").join(" ")
}

test "the first frame is held for the lead-in, and then until the go, however late that is" {
  expect played(0, []) == "(0) (0) (0) ready {ticks(1, 20)}"
  expect played(5, [(1, 1h), (4, 1h), (5, 1h)]) == "(0) (0) (0) ready (0) (0) {ticks(1, 20)}"
}

test "a lit first frame is held closed too, and the go plays it and starts the clock" {
  expect played(5, [], starts_lit: true) == "(0) (0) (0) ready (0) (0) {ticks(0, 20)}"
  expect played(0, [(4, 500ms)], starts_lit: true) == "(0) (0) (0) ready {ticks(0, 20)}"

  // Frame 1 comes just after 6 was due. So the shutters have until 8, and the lead-in until 11.
  expect played(0, [(4, 500ms + 1us)], starts_lit: true)
    == "(0) (0) (0) ready 0 (0) (11) (11) (11) blackout:0:11 {ticks(11, 20)}"
}

test "a frame that's half a second late is played, and a later one is a blackout" {
  expect played(0, [(5, 500ms)]) == played(0, [])

  // Frame 3 comes just after 8 was due. So the shutters have until 10, and the lead-in until 13.
  expect played(0, [(5, 500ms + 1us)])
    == "(0) (0) (0) ready 1 2 (2) (13) (13) (13) blackout:2:13 {ticks(13, 20)}"
}

test "a blackout that outlasts the show rejoins at the last frame" {
  expect played(0, [(5, each(2s, 100h))])
    == "(0) (0) (0) ready 1 2 (2) (20) (20) (20) blackout:2:20 20"
}

test "a stall in a blackout starts its lead-in again" {
  expect played(0, [(4, 600ms), (7, 600ms)])
    == "(0) (0) (0) ready 1 (1) (12) (12) (12) (20) (20) (20) blackout:1:20 20"
}

test "a short stall in a blackout leaves out the repeats that it missed" {
  expect played(0, [(4, 600ms), (6, 150ms)])
    == "(0) (0) (0) ready 1 (1) (12) (12) blackout:1:12 {ticks(12, 20)}"
}

test "a blackout that's late to start its lead-in rejoins that much later" {
  expect played(0, [(4, 600ms), (5, 250ms)])
    == "(0) (0) (0) ready 1 (1) (15) (15) (15) blackout:1:15 {ticks(15, 20)}"
}

test "after the last frame's time, a blackout ends closed where it would have started over" {
  expect played(0, [(4, 600ms), (6, 2s)]) == "(0) (0) (0) ready 1 (1) (12) blackout:1:20 (20)"
  expect played(0, [(4, 2s), (5, 600ms)]) == "(0) (0) (0) ready 1 (1) blackout:1:20 (20)"
}

test "a blackout's lead-in is timed from when its first sending went" {
  var player = Player(10, Span { first: 0, last: 50 }, 3, false)
  start = Clock.monotonic()
  var last_sent = start
  for ms in [0, 100, 200, 300, 1000, 1100] {
    _ = player.next(start + 1ms * ms, last_sent, true)
    last_sent = start + 1ms * ms
  }

  // The last of those began the lead-in, and was held up on its way.
  last_sent = start + 1250ms
  for ms in [1340, 1430] {
    expect player.next(start + 1ms * ms, last_sent, true).0 == :closed(12)
    last_sent = start + 1ms * ms
  }

  expect player.due(last_sent) == start + 1550ms
  expect player.next(start + 1550ms, last_sent, true).0 == :planned(12)
}

test "the lead-in is the slowest motor's whole travel, at its speed as it's rounded for the plan" {
  text = """
    rate 10
    lamp A at 0,0 height 10 facing 0 pan -100..100 speed 1000 tilt 0..100 speed 300 beam 6
    patch A universe 0 address 1 pan 1,2 -270..270 tilt 3,4 125..-125 shutter 6 closed 0 open 255
    route R height 0
    0:00:00 5,5
    0:00:01 5,5
    """
  expect lead_in(show_of(text)) == 9
  expect lead_in(show_of(text.replace("speed 300", "speed 250"))) == 10
  expect lead_in(show_of(text.replace("speed 1000", "speed 1.09"))) == 5400
}
