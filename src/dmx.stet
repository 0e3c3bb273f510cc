// What a show needs before it can drive real lamps, and their values as CSV.
import ./clock { time_text }
import ./frames { Reader }
import ./patches { Patches }
import ./show { Show, Span }
import ./show_file { Mistake }

// The most frames that a DMX line carries in a second.
const max_rate = 44

pub fn check_playable(show: Show) fails Mistake {
  claim succeeds
    == (show.rate <= 44 and every lamp in 0..show.lamps.size { show.patches.lamps.has(lamp) })

  var unpatched = List<Text>()
  for index, lamp in show.lamps {
    if not show.patches.lamps.has(index) { unpatched.push(lamp.name) }
  }

  if not unpatched.is_empty() {
    fail Mistake { line: none, message: "there's no patch for {unpatched.join(", ")}" }
  }

  if show.rate > max_rate {
    fail Mistake { line: none, message: "the rate is {show.rate}, but DMX allows only {max_rate}" }
  }
}

// Passes on the heading, and then a row for each frame of the part.
pub fn csv<E>(patches: Patches, frames: Reader, part: Span, add: fn([u8]) fails E) {
  columns = patches.outlets.entry_list().sorted_by(entry => (entry.key.universe, entry.key.number))
  add("time{columns.map(column => ",{column.key}").join("")}\n")
  frames.play((tick, frame) => {
    if not part.has(tick) { return }
    var row = time_text(tick, frames.header.rate)
    for column in columns {
      row.push(',')
      row.add_int(column.value.value_in(frame))
    }

    add(row + "\n")
  })
}
