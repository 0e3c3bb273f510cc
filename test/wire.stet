// Plays a show with the built program, by real sockets and signals, and compares what arrives with
// what `dmx` prints. It asks nothing of the timing, which the simulated tests can fix exactly.
import exec
import io
import net
import settings
import tasks
import unix { SignalKind }

// The lead-in is 11 frames, and the walk is 41.
const show = """
  rate 20
  lamp Gate at 0,0 height 10 facing 0 pan -100..100 speed 1000 tilt 0..100 speed 1000 beam 6
  patch Gate universe 1 address 1 pan 1,2 -270..270 tilt 3,4 -125..125 shutter 5 closed 7 open 255
  route Ann height 0
  20:00:00 10,-6
  20:00:02 10,6
  """

data Wrong { what: Text }

// Returns the exit code and each packet's values, as CSV. Any signal is sent early in the walk.
fn played(command: Command, socket: net.Socket, signal: SignalKind?) -> (Int, List<Text>) {
  :started(child) = exec.start(command) else fail Wrong { what: "it didn't start" }
  var rows = List<Text>()
  loop {
    var packet = List<u8>()
    wait = if rows.is_empty() { 30s } else { 3s }
    if tasks.limit_waits(wait, () => Udp.receive(socket, edit packet, 1000)) is not :ok(_, _) {
      break
    }

    rows.push(packet[18..23].map(value => "{value}").join(","))
    if rows.size == 15 and signal is some(kind) { _ = Exec.signal(child, kind, group: false) }
  }

  :exited(code) = exec.wait_for_end(child) else fail Wrong { what: "it was killed" }
  (code, rows)
}

// A lit frame's values, repeated with its shutter closed.
fn held(frame: Str, count: Size) -> List<Text> { List.filled(count, "{frame.trim_suffix("255")}7") }

fn main() {
  program = Env.get("PROGRAM") else panic("stet test names the built program")
  port = settings.port("PORT") else panic("stet test names a free port")
  :ok(socket) = Udp.listen("127.0.0.1", port) else fail Wrong { what: "the port is taken" }
  io.save("wire.show", show, durable: false)
  frames = exec.output("{program} dmx wire.show", timeout: 60s)
    .lines()[1..]
    .map(row => "{row.cut(',').1 else panic("a row has a time")}")
  command: Command = "{program} play wire.show --to 127.0.0.1:{port.number()}"
  lead_in = List.filled(10, frames[0])

  if played(command, socket, none) != (0, lead_in + frames + List.filled(10, frames[42])) {
    fail Wrong { what: "the whole show differs" }
  }

  // This part is the frames 11 to 21, and starts and ends lit.
  part: Command =
    "{program} play wire.show --to 127.0.0.1:{port.number()} --from 20:00:00.5 --until 20:00:01"
  if played(part, socket, none)
      != (0, held(frames[11], 11) + frames[11..=21] + held(frames[21], 11)) {
    fail Wrong { what: "the part differs" }
  }

  for signal in [SignalKind.int, SignalKind.term, SignalKind.hup] {
    (code, rows) = played(command, socket, signal)
    last = rows.count(row => row.ends_with(",255"))
    ending = held(frames[last], 11)
    if code != signal.exit_code() or rows != copy lead_in + frames[..=last] + ending {
      fail Wrong { what: "after {signal.name}, it exited {code} and sent {rows}" }
    }
  }
}
