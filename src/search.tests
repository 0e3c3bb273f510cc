import ./darkness { darkness_by_lamp }
import ./drawn_shows { odd_show, procession }
import ./outlook { Outlook }
import ./runs { find_runs }

fn Search.used_openings(self) -> List<Opening> {
  var way = @best_way()
  @trace_back(edit way, 0)
  way.openings
}

test "sweeping at every tick doesn't change the best way" (seed: u64, is_odd: Bool) {
  show = if is_odd { odd_show(seed) } else { procession(seed) }
  runs = find_runs(show, darkness_by_lamp(show), show.routes.size - 1)[0]
  (diary, span) = (Diary(show), show.routes[runs.route].span())
  openings = diary.openings(show, runs, span)
  (after, budget) = (Outlook(openings, span).after, span.length() * unlit_tick)
  problem = Problem {
    show,
    runs,
    diary,
    span,
    openings,
    after,
    budget,
    effort: each(Effort.thorough(1 << 62, 0), :simple),
  }

  var swept = Search(problem), unswept = Search(problem)
  unswept.sweep_at = 1 << 30
  unswept.run_until(span.last)
  for tick in span.first..=span.last {
    swept.sweep_at = 0
    swept.run_until(tick)
  }

  expect swept.used_openings() == unswept.used_openings()
}
