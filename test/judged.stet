// Plans the example and three crowded evenings and two shows that need simple searches with the
// built program, on all cores, and judges every frame, cue and gap that it saves. Unlike
// crowded.sh, this holds for any good plan.
import exec
import io
import /src/show_file
import ./judge { Saved, judge }

const evening: [u8] = embed "../bench/evening.awk"
const walkers: [u8] = embed "../bench/walkers.awk"
const huddle: [u8] = embed "huddle-1.show"
const square: [u8] = embed "../examples/square.show"

data TooDark { percent: Int }

// A rig that stayed dark would break no rule, so there's a limit on the unlit share of the time.
fn expect_good_plan(text: Str, most_unlit_percent: Int) {
  program = Env.get("PROGRAM") else panic("stet test names the built program")
  io.save("judged.show", text, durable: false)
  report = exec.output("{program} plan judged.show --out plan", timeout: 60s)
  show = show_file.parse(text)
  unlit = judge(show, Saved {
    frames: io.read("plan/frames.bin"),
    cues: io.read_text("plan/cues.csv"),
    report,
  })

  percent = (100 * unlit).ceil_div(show.routes.sum(route => route.span().length()))
  Console.print("{show.lamps.size} lamps keep every rule, and leave {percent}% unlit")
  if percent > most_unlit_percent { fail TooDark { percent } }
}

fn main() {
  expect_good_plan(square.utf8_lossy(), 4)
  expect_good_plan(huddle.utf8_lossy(), 91)
  io.save("walkers.awk", walkers, durable: false)
  expect_good_plan(
    exec.output("awk -v lamps=24 -v pan=720 -v speed=10 -f walkers.awk", timeout: 60s),
    7,
  )
  io.save("evening.awk", evening, durable: false)
  for (lamps, floats, performers, percent) in [(24, 600, 4, 1), (16, 750, 5, 3), (12, 900, 6, 26)] {
    expect_good_plan(
      exec.output(
        "awk -v lamps={lamps} -v floats={floats} -v performers={performers} -f evening.awk",
        timeout: 60s,
      ),
      percent,
    )
  }
}
