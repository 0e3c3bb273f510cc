// These tests run the real main on a simulated machine.
import sim
import server/scenarios { CommandResult, check_concurrent, read_file, read_file_bytes }
import server/scenarios { run_command, start_command, write_file }

const tiny = """
  rate 2
  lamp A at 0,0 height 8 facing 0 pan -90..90 speed 90 tilt 0..90 speed 60 beam 6 reach 12
  route Ann height 0
  20:00:00 8,0
  20:00:01 8,2
  20:00:02 8,20
  """

const tiny_report = """
  1 lamp and 1 route, from 20:00:00.000 to 20:00:02.000
  Ann: 1 cue, unlit for 1.000 s
    unlit 20:00:01.000 to 20:00:02.000 (1.000 s), around 8.0,11.0
      A: out of reach

  """

fn with_tool(scene: fn()) {
  other = tiny.replace("8,20", "8,3")
  scenarios.run(main, autostart: false, files: [("tiny.show", tiny), ("other.show", other)], scene)
}

fn refusal(exit_code: u8, message: Str) -> CommandResult {
  CommandResult { exit_code, stderr: "spotlights: {message}\n" }
}

test "a show is planned, saved and read back" with scenarios {
  with_tool(() => {
    expect run_command("plan tiny.show") == CommandResult { stdout: tiny_report }
    expect run_command("plan tiny.show --out plan") == CommandResult { stdout: tiny_report }
    expect read_file("plan/report.txt") == tiny_report
    expect read_file("plan/cues.csv") == "on,off,lamp,route\n20:00:00.000,20:00:01.000,A,Ann\n"
    expect run_command("frames plan/frames.bin").stdout == """
      time,A pan,A tilt,A open
      19:59:59.500,0.00,45.00,0
      20:00:00.000,0.00,45.00,1
      20:00:00.500,7.13,45.22,1
      20:00:01.000,14.04,45.87,1
      20:00:01.500,14.04,45.87,0
      20:00:02.000,14.04,45.87,0
      20:00:02.500,14.04,45.87,0

      """
  })
}

test "the storyboard shows the moments that are asked for" with scenarios {
  with_tool(() => {
    expect run_command("plan tiny.show -o plan --at 20:00:02 --at 20:00:00.5").exit_code == 0
    svg = read_file("plan/storyboard.svg") else panic("it was saved")
    expect svg.count("<g ") == 2
      and svg.contains(">20:00:00.500<")
      and svg.contains(">20:00:02.000<")
    expect run_command("plan tiny.show -o plan --at 20:00:03")
      == refusal(2, "--at 20:00:03.000 is outside the show")
    expect run_command("plan tiny.show --at 20:00:01").stderr.contains("--at needs --out")
  })
}

test "each refusal has its message and its exit code" with scenarios {
  with_tool(() => {
    write_file("bad.show", "lamp")
    expect run_command("plan bad.show") == refusal(1, "line 1: expected a name, but the line ends")
    expect run_command("frames tiny.show")
      == refusal(1, "this isn't a frames file, or it's from another version")
    expect run_command("plan x") == refusal(2, "\"x\": no such file or folder")
    expect run_command("plan").exit_code == 2
    expect run_command("--help").stdout.contains("usage")

    write_file("report.txt", tiny)
    expect run_command("plan report.txt --out .")
      == refusal(2, "the output report.txt would overwrite the show file")
    expect read_file("report.txt") == tiny
  })
}

test "two plans for one folder at once act as if one ran after the other" with scenarios {
  with_tool(() => check_concurrent("plan tiny.show --out plan", "plan other.show --out plan"))
}

test "whatever fails, frames are never beside another plan's report" with scenarios {
  with_tool(() => {
    _ = run_command("plan other.show --out plan")
    (old_frames, old_report) = (read_file_bytes("plan/frames.bin"), read_file("plan/report.txt"))
    simulate(() => { _ = run_command("plan tiny.show --out plan") })
    if read_file_bytes("plan/frames.bin") is some(frames) {
      expect read_file("plan/report.txt")
        == if frames == old_frames { old_report } else { tiny_report }
    }
  })
}

test "a reader that goes away ends the tool with 141" with scenarios {
  with_tool(() => {
    process = start_command("plan tiny.show")
    process.close_output()
    expect process.wait_for_exit(1m) == 141
  })
}
