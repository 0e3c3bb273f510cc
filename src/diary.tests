import ./darkness { darkness_by_lamp }
import ./drawn_shows { random_show }
import ./helpers { show_of }
import ./plain_runs { spelled_out }
import ./poses { travel }
import ./runs { find_runs }

fn stint_of(show: Show, runs: Runs, run: Size, span: Span) -> Stint {
  stints_of(show, runs, [Opening(run, span)])[0]
}

test "a booking leaves openings on either side, less the time to turn" {
  // The two stand a quarter turn apart, which is 25 frames of pan and 2 for the shutter.
  show = show_of("""
    lamp A at 0,0 height 8 facing 0 pan -10..100 speed 90 tilt 0..90 speed 60 beam 6
    route East height 0
    0:00:00 10,0
    0:00:20 10,0
    route North height 0
    0:00:00 0,10
    0:00:20 0,10
    """)
  runs = find_runs(show, darkness_by_lamp(show))
  booking = [stint_of(show, runs[0], 0, Span { first: 200, last: 300 })]
  var diary = Diary(show)
  diary.book(booking)
  expect diary.openings(show, runs[1], show.span()).map(opening => opening.span())
    == [Span { first: 0, last: 173 }, Span { first: 327, last: 500 }]

  diary.cancel(booking)
  expect diary.openings(show, runs[1], show.span()) == [Opening(0, Span { first: 0, last: 500 })]
}

test "the openings are the ticks that a plain version finds free" (seed: u64, choice: u8) {
  show = random_show(seed)
  runs = find_runs(show, darkness_by_lamp(show))
  if runs[0].all.is_empty() { return }
  chosen = Int(choice) % runs[0].all.size
  whole = runs[0].all[chosen].span()
  booked =
    stint_of(show, runs[0], chosen, Span { ..whole, last: (whole.first + whole.last + 1) / 2 })
  var diary = Diary(show)
  diary.book([booked])

  others = runs[runs.size - 1]
  openings = diary.openings(show, others, show.span())
  for index, run in spelled_out(show, others) {
    lamp = show.lamps[run.lamp]
    var before = List<Int>(), after = List<Int>()
    for tick in run.span.first..=run.span.last {
      pose = run.pose(tick)
      if run.lamp != booked.lamp
          or tick + travel(lamp, pose, booked.first.pose()) <= booked.span().first {
        before.push(tick)
      } else if tick - travel(lamp, booked.last.pose(), pose) >= booked.span().last {
        after.push(tick)
      }
    }

    found = openings
      .filter(opening => opening.run == index)
      .map(opening => List.filled_by(opening.span().length() + 1, i => opening.span().first + i))
    expect found == [before, after].filter(ticks => 2 * (ticks.size - 1) >= show.rate)
  }
}
