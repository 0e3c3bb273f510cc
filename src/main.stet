// The command line and the files. Everything else but src/play.stet is computed without a port.
import cli
import cores
import file_changes
import io
import net
import settings
import system
import tasks
import ./clock { FrameTime, Time }
import ./darkness { darkness_by_lamp }
import ./dmx
import ./frames { Damage, Reader }
import ./parts { BadPart, part_of }
import ./plan { plan }
import ./play { play }
import ./report
import ./rig { Rig }
import ./show { Show }
import ./show_file { Mistake }
import ./storyboard { default_moments, storyboard }
import ./timeline { curve_ticks, timeline }

// Plans moving spotlights that follow a procession.
type Command =
  | plan(show: cli.File, Plan)  // plan a show, and print its unlit moments
  | frames(file: cli.File)      // print a control frames file as CSV
  | dmx(show: cli.File, Dmx)    // plan a show, and print its DMX values as CSV
  | play(show: cli.File, Play)  // plan a show, and send it to the lamps over Art-Net

data Plan {
  out: cli.File?,  // save the frames, the report, the cues and the previews in this folder
  at: List<Time>,  // draw this moment in the storyboard, in place of the usual twelve
} where at.is_empty() or out is not none, "--at needs --out"

data Dmx {
  from: FrameTime?,   // start at this frame, and not the show's first
  until: FrameTime?,  // end at this frame, and not the show's last
}

data Play {
  to: cli.Setting,    // send to this host, at port 6454 unless another is given
  from: FrameTime?,   // start at this frame, and not the show's first
  until: FrameTime?,  // end at this frame, and not the show's last
}

Command is cli.Cli
Plan is cli.Cli { out as "-o --out DIR", at as "--at TIME" }
Dmx is cli.Cli { from as "--from TIME", until as "--until TIME" }

Play is cli.Cli {
  to as "--to HOST[:PORT]", from as "--from TIME", until as "--until TIME"
}

type Misuse = would_overwrite(Text) | outside_show(Time) | bad_host | no_route

const frames_name = "frames.bin"

table Document | file: Str {
  report       | "report.txt"
  cues         | "cues.csv"
  storyboard   | "storyboard.svg"
  timeline     | "timeline.svg"
}

// Runs the rig, and returns its summary. The old frames go first and the new ones are put in place
// last, so that frames are never found beside the report of another plan, even after a crash.
fn save_outputs(show_path: Path, folder: Path, rig: Rig, moments: [Int]) -> Text {
  io.make_folders(folder)
  for name in Document.all.map(document => document.file) + [frames_name] {
    if io.is_same_file(show_path, "{folder}/{name}") { fail Misuse.would_overwrite(name) }
  }

  _lock = io.lock("{folder}/")
  io.remove("{folder}/{frames_name}")
  var summary = ""
  file_changes.save_by_writer("{folder}/{frames_name}", (edit frames) => {
    performance = rig.perform(bytes => frames.add(bytes))
    summary = report.summary(rig.show, rig.darkness, performance)
    _ = cores.map(Document.all, document => {
      io.save_with("{folder}/{document.file}", add => match document {
        :report => add(summary)
        :cues => add(report.cues_csv(rig.show, performance.cues))
        :storyboard => storyboard(rig.show, performance, moments, add)
        :timeline => timeline(rig.show, performance, add)
      })
    })
  })

  summary
}

fn moments_to_draw(show: Show, times: [Time]) -> List<Int> {
  if times.is_empty() { return default_moments(show) }
  if times.first_where(time => not show.span().has(time.tick(show.rate))) is some(time) {
    fail Misuse.outside_show(time)
  }

  times.map(time => time.tick(show.rate))
}

fn plan_show(show_path: Path, options: Plan) {
  show = show_file.parse(io.read_text(show_path))
  moments = moments_to_draw(show, options.at)
  darkness = darkness_by_lamp(show)
  schedule = plan(show, darkness)
  var watched = (curve_ticks(show) + moments).sorted()
  watched.dedup()
  rig = Rig { show, darkness, schedule, watched }
  summary = if options.out is some(folder) {
    save_outputs(show_path, folder.path(), rig, moments)
  } else {
    report.summary(show, darkness, rig.perform(_ => {}))
  }

  io.with_stdout(add => add(summary))
}

fn print_frames(path: Path) {
  file = io.read(path)
  reader = Reader(file)
  io.with_stdout(add => {
    add(report.frames_heading(reader.header))
    reader.play((tick, frame) => add(report.frame_row(reader.header, tick, frame)))
  })
}

// Plans a show as `plan` does, and returns the frames file that it would save.
fn frames_for(show: Show) -> List<u8> {
  darkness = darkness_by_lamp(show)
  schedule = plan(show, darkness)
  var file = List<u8>()
  _ = Rig { show, darkness, schedule, watched: [] }.perform(bytes => file.extend(bytes))
  file
}

fn read_playable(show_path: Path) -> Show {
  show = show_file.parse(io.read_text(show_path))
  dmx.check_playable(show)
  show
}

fn print_dmx(show_path: Path, options: Dmx) {
  show = read_playable(show_path)
  part = part_of(show.frames(), show.rate, options.from, options.until)
  file = frames_for(show)
  reader = Reader(file)
  io.with_stdout(add => dmx.csv(show.patches, reader, part, add))
}

fn connect(options: Play) -> net.Socket {
  to = options.to.setting()
  peer = settings.parse_peer(to) else settings.parse_peer("{to}:6454") else fail Misuse.bad_host
  :ok(socket) = Udp.connect(peer.host, peer.port) else fail Misuse.no_route
  socket
}

// Returns the exit code.
fn play_show(show_path: Path, options: Play) -> u8 {
  socket = connect(options)
  show = read_playable(show_path)
  part = part_of(show.frames(), show.rate, options.from, options.until)
  file = frames_for(show)
  if play(show, Reader(file), part, socket) is some(signal) { signal.exit_code() } else { 0 }
}

fn run(command: Command) -> u8 {
  match command {
    :plan(show, options) => plan_show(show.path(), options)
    :frames(file) => print_frames(file.path())
    :dmx(show, options) => print_dmx(show.path(), options)
    :play(show, options) => return play_show(show.path(), options)
  }

  0
}

fn stop(exit_code: u8, message: Str) -> u8 {
  io.report(exit_code, "spotlights: {system.unquoted_line(message)}")
}

fn main() -> u8 {
  command = cli.read<Command>("spotlights") catch e { return cli.report(e) }
  run(command) catch failure {
    match failure {
      Mistake(mistake) => stop(1, "{mistake}")
      Damage(damage) => stop(1, "{damage.message}")
      Misuse(:would_overwrite(name)) => stop(2, "the output {name} would overwrite the show file")
      Misuse(:outside_show(time)) => stop(2, "--at {time} is outside the show")
      Misuse(:bad_host) => stop(2, "--to must be HOST or HOST:PORT")
      Misuse(:no_route) => stop(2, "the host in --to can't be found or reached")
      BadPart(bad) => stop(2, "{bad}")
      io.Error(error) => stop(2, "{error}")
      tasks.StopReport(report) => stop(101, "{report}")
    }
  }
}
