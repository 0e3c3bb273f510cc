// The command line and the files. Everything else is computed without a port.
import cli
import io
import system
import ./darkness { darkness_by_lamp }
import ./frames { Damage, Reader }
import ./plan { plan }
import ./report
import ./rig { perform }
import ./show_file { Mistake }

// Plans moving spotlights that follow a procession.
type Command =
  | plan(show: cli.File, Plan)  // plan a show, and print its unlit moments
  | frames(file: cli.File)      // print a control frames file as CSV

data Plan {
  out: cli.File?,  // save the frames, the report and the cues in this folder
}

Command is cli.Cli
Plan is cli.Cli { out as "-o --out DIR" }

type WouldOverwrite { name: Text }

const frames_name = "frames.bin"

// The old frames go first and the new ones come last, so that frames are never found beside the
// report of another plan, even after a crash.
fn save_outputs(show_path: Path, folder: Path, frames: [u8], texts: [(Text, Text)]) {
  io.make_folders(folder)
  for name in texts.map(text => text.0) + [frames_name] {
    if io.is_same_file(show_path, "{folder}/{name}") { fail WouldOverwrite { name } }
  }

  _lock = io.lock("{folder}/")
  io.remove("{folder}/{frames_name}")
  for (name, text) in texts { io.save("{folder}/{name}", text) }
  io.save("{folder}/{frames_name}", frames)
}

fn plan_show(show_path: Path, options: Plan) {
  show = show_file.parse(io.read_text(show_path))
  darkness = darkness_by_lamp(show)
  performance = perform(show, darkness, plan(show, darkness))
  summary = report.summary(show, darkness, performance)
  if options.out is some(folder) {
    texts: List<(Text, Text)> = [
      ("report.txt", summary),
      ("cues.csv", report.cues_csv(show, performance.spells)),
    ]

    save_outputs(show_path, folder.path(), performance.frames, texts)
  }

  io.with_stdout(add => add(summary))
}

fn print_frames(path: Path) {
  file = io.read(path)
  reader = Reader(file)
  io.with_stdout(add => {
    add(report.frames_heading(reader.header))
    reader.play((tick, frame) => add(report.frame_row(reader.header, tick, frame)))
  })
}

fn run(command: Command) {
  match command {
    :plan(show, options) => plan_show(show.path(), options)
    :frames(file) => print_frames(file.path())
  }
}

fn stop(exit_code: u8, message: Str) -> u8 {
  io.report(exit_code, "spotlights: {system.unquoted_line(message)}")
}

fn main() -> u8 {
  command = cli.read<Command>("spotlights") catch e { return cli.report(e) }
  run(command) catch failure {
    return match failure {
      Mistake(mistake) => stop(1, "{mistake}")
      Damage(damage) => stop(1, "{damage.message}")
      WouldOverwrite(output) => stop(2, "the output {output.name} would overwrite the show file")
      io.Error(error) => stop(2, "{error}")
    }
  }

  0
}
