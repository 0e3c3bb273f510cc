// Sends a show to the lamps by the clock, and leaves every shutter closed however that ends.
import io
import net
import queue
import sockets { SignalQueue }
import tasks
import unix { SignalKind }
import ./artnet
import ./clock { duration_text, time_text }
import ./frames { Reader, Reel, Setting }
import ./pace { Pace, fraction_of_frame, time_to_move }
import ./player { News, Player, Sending, lead_in }
import ./show { Show, Span }

// The signals that would end the program with its shutters open.
const stops: List<SignalKind> = [
  :int,
  :term,
  :hup,
  :quit,
  :usr1,
  :usr2,
  :alrm,
  :vtalrm,
  :prof,
  :xcpu,
]

// The latest sending.
data Stand { tick: Int, frame: List<Setting>, sequence: u8 = 0, pace: Pace = Pace {} }

// This is shared so that the ending still has it after a panic.
type StageState { latest: Stand, has_go: Bool = false }

shared port Stage = StageState { stand, move_to, may_start, give_go }

fn StageState.stand(self) -> Stand { @latest }

fn StageState.move_to(edit self, take stand: Stand) { @latest = stand }

fn StageState.may_start(self) -> Bool { @has_go }

fn StageState.give_go(edit self) { @has_go = true }

// Lines are printed by another task, so that a slow or missing reader can't hold up the lamps.
shared port Lines = queue.Queue<Text> { handle }

fn lines(take request: queue.Request<Text>) -> queue.Response<Text> { Lines.handle(request) }

fn say(line: Str) { _ = queue.try_put(lines, "{line}\n") }

// Returns the failure that lost the output, if there's one.
fn print_lines() -> io.Error? {
  while queue.pop(lines) is :ok(line) {
    io.write_stdout(line) catch e { return e }
  }

  none
}

// Gives the go when standard input has a line or ends, and then waits to be canceled.
fn listen_for_go() {
  while tasks.yield_now() {
    chunk = io.read_stdin_chunk() catch _ { break }
    if chunk is not some(bytes) or bytes.has('\n') { break }
  }

  Stage.give_go()
  _ = tasks.sleep(forever)
}

fn sleep_until(time: MonotonicTime) { _ = Timer.sleep(max(time - Clock.monotonic(), 0s)) }

// Returns early with a signal, if one comes.
fn wait_until(time: MonotonicTime, signals: SignalQueue) -> SignalKind? {
  (_, signal) = tasks.race(() => sleep_until(time), () => signals.next())
  signal
}

fn is_lit(frame: [Setting]) -> Bool { frame.any(setting => setting.is_open) }

fn closed(frame: [Setting]) -> List<Setting> {
  claim result.size == frame.size and every i, setting in result {
    setting.pan == frame[i].pan and setting.tilt == frame[i].tilt and not setting.is_open
  }

  frame.map(setting => Setting { ..setting, is_open: false })
}

data Desk { show: read Show, part: Span, socket: read net.Socket }

fn Desk.send(self, sending: Sending, planned: [Setting]) {
  (began, before, rate) = (Clock.monotonic(), Stage.stand(), @show.rate)
  (frame, work) = match sending {
    :planned(_) => (copy planned, time_to_move(@show.lamps, rate, before.frame, planned))
    :closed(_) => (closed(planned), fraction_of_frame(Int(is_lit(before.frame)), 1, rate))
  }

  sequence = artnet.next_sequence(before.sequence)
  for packet in artnet.packets(@show.patches, sequence, frame) {
    // A refusal is news of an earlier packet, and means that this one wasn't sent.
    if Udp.write(@socket, packet) is :refused { _ = Udp.write(@socket, packet) }
  }

  pace = before.pace.after(began, Clock.monotonic(), work)
  Stage.move_to(Stand { tick: sending.tick(), frame, sequence, pace })
}

fn Desk.tell(self, news: News?, lead_in: Int) {
  rate = @show.rate
  match news {
    some(:ready) => say("ready after {duration_text(lead_in, rate)}")
    some(:blackout(from, to)) => say("blackout {time_text(from, rate)} to {time_text(to, rate)}")
    none => {}
  }
}

// Plays the part and leaves its last frame closed, or returns the signal that came first.
fn Desk.perform(self, take reel: Reel, signals: SignalQueue) -> SignalKind? {
  require @part.first < @part.last

  // It reads no frame from outside the part.
  claim before Reel.wind_to(_, tick) { @part.first <= tick <= @part.last }

  starts_lit = is_lit(reel.wind_to(@part.first))
  var playing = Player(@show.rate, @part, lead_in(@show), starts_lit)
  while not playing.is_over() {
    pace = Stage.stand().pace
    time = pace.next(playing.due(pace.sent), @show.rate)
    if wait_until(time, signals) is some(signal) {
      @tell(playing.blackout(), playing.lead_in)
      return signal
    }

    (sending, news) = playing.next(Clock.monotonic(), pace.sent, Stage.may_start())
    @send(sending, reel.wind_to(sending.tick()))
    @tell(news, playing.lead_in)
  }

  last = Stage.stand()
  if is_lit(last.frame) {
    if wait_until(last.pace.next(none, @show.rate), signals) is some(signal) { return signal }
    @close_shutters()
  }

  none
}

fn Desk.close_shutters(self) {
  stand = Stage.stand()
  @send(:closed(stand.tick), stand.frame)
}

// Repeats the closed frame for half a second, in case some of its packets are lost.
fn Desk.send_ending(self) {
  claim Desk.send called
  claim before Desk.send(_, sending, _) { sending is :closed(_) }

  for _ in 0..@show.rate.ceil_div(2) {
    sleep_until(Stage.stand().pace.next(none, @show.rate))
    @close_shutters()
  }
}

fn Desk.stop(self) {
  @close_shutters()
  say("stopped at {time_text(Stage.stand().tick, @show.rate)}")
  @send_ending()
}

fn Desk.run(self, reel: Reel, signals: SignalQueue) -> SignalKind? {
  // Whether it returns or fails, it ends with the closed frame, and doesn't play on after that.
  claim Desk.send_ending called
  claim before Desk.perform(_, _, _) { not Desk.send_ending called }

  var signal = tasks.isolated(
    () => tasks.cancel_when(() => @perform(reel, signals), listen_for_go)
  ) catch e {
    @stop()
    fail e
  }

  if signal is none {
    @send_ending()
    signal = signals.next(wait: 0s)
  }

  if signal is none { say("done") } else { @stop() }
  signal
}

// Returns the signal that stopped it, if one did. Signals are queued, and not left to cancel the
// work, so that none can cut a frame or the ending short.
pub fn play(show: Show, frames: Reader, part: Span, socket: net.Socket) -> SignalKind? {
  var reel = Reel(frames)
  first = Stand { tick: part.first, frame: reel.wind_to(part.first) }
  with Stage = StageState { latest: first }, Lines = queue.Queue<Text>.new(Size.largest()) {
    (signal, lost) = tasks.all(() => {
      desk = Desk { show, part, socket }
      signal = sockets.receive_signals(stops, signals => desk.run(reel, signals))
      queue.close(lines)
      signal
    }, print_lines)

    if signal is none and lost is some(error) { fail error }
    signal
  }
}
