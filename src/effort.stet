// How hard a search tries: the limit on a thorough one, and all that a simple one leaves out.
//
// A thorough search can take very long, so it gives up when its steps run out. Steps are counted
// and not timed, so that a show has the same plan on every machine. A simple search always
// finishes.
import ./diary { Opening }
import ./runs { Runs }
import ./show { Show }

// A search has to earn most of its steps as it goes, so one that's hopeless is given up early.
pub data StepLimit {
  at_first: Int,
  per_opening: Int,  // The most that it earns for each opening that it gets to,
  in_all: Int,       // and for all of them together.
}

// These take under a second on one core. README.md gives the same numbers.
pub const usual_limit = StepLimit { at_first: 21_333_333, per_opening: 4000, in_all: 128_000_000 }

// A step is a look at an opening or a link, and timing a move takes about this many.
pub const steps_to_time = 30

pub type Effort = thorough(at_first: Int, per_opening: Int) | simple

// The effort of a thorough search among this many openings.
pub fn StepLimit.effort(self, openings: Size) -> Effort {
  :thorough(@at_first, min(@per_opening, @in_all / max(openings, 1)))
}

// The effort for each of a search's sections. They earn steps for their own openings, so only those
// that it starts with are shared out.
pub fn Effort.shared_among(self, sections: Int) -> Effort {
  match self {
    :thorough(at_first, per_opening) => :thorough(at_first / sections, per_opening)
    :simple => :simple
  }
}

// Whether a search that has got to `begun` openings has taken too many steps.
pub inline fn Effort.is_spent(self, steps: Int, begun: Size) -> Bool {
  self is :thorough(at_first, per_opening) and steps > at_first + per_opening * begun
}

// A simple search differs in the three ways below, and in no other.

// It doesn't look as far ahead. This is how many of the openings after its own a link may try.
// Which those are may depend on the search's budget.
pub inline fn Effort.look_ahead(self) -> Int {
  if self is :simple { 32 } else { Int.max_value() }
}

// It keeps fewer links, since it takes any two that came from one lamp to have come the same way.
pub inline fn Effort.remembers_only_lamps(self) -> Bool { self is :simple }

// A rig with no more lamps than this has little to choose from, and needs all of its openings.
const few_lamps = 8

// It has fewer openings: just those of whichever lamp can follow until latest, of those that have
// begun. Each of the others is inside one of these.
pub fn openings_for_simple_search(show: Show, runs: Runs, openings: [Opening]) -> List<Opening> {
  require not openings.is_empty()

  if show.lamps.size <= few_lamps { return copy openings }
  var kept = List<Opening>(), leader = openings[0]
  for opening in openings {
    if opening.last > leader.last { leader = opening }
    if runs.all[opening.run].lamp == runs.all[leader.run].lamp { kept.push(opening) }
  }

  kept
}
