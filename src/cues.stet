// Turns the changes of the shutters into the times that each route was lit, and its gaps.
part proofs/cues

import ./gaps { covers, gaps }
import ./head { Stance }
import ./show { Route, Span }

// From this tick on, a lamp lights another route, or none. There are many, so the fields are
// narrow.
pub data Switch { tick: i32, subject: u32? }

pub fn Switch.new(tick: Int, subject: Size?) -> Switch {
  claim result.tick == tick and result.route() == subject

  Switch { tick: i32(tick), subject: subject.map(route => u32(route)) }
}

pub fn Switch.route(self) -> Size? { @subject.map(route => Size(route)) }

// Whom a lamp lights at a tick. Its stances begin with the one before the tick `first`.
pub spec fn subject_at(stances: [Stance], first: Int, tick: Int) -> Size? {
  if 0 <= tick - first + 1 < stances.size { stances[tick - first + 1].subject } else { none }
}

// Whether these are all the times that a lamp's subject changed, in order.
pub spec fn are_switches_of(switches: [Switch], stances: [Stance], first: Int) -> Bool {
  (every i in 1..switches.size { switches[i - 1].tick < switches[i].tick })
    and (every switch in switches {
      first <= switch.tick < first + stances.size - 1
        and subject_at(stances, first, switch.tick) == switch.route()
        and subject_at(stances, first, switch.tick - 1) != switch.route()
    })
    and every tick in first..first + stances.size - 1 {
      subject_at(stances, first, tick) == subject_at(stances, first, tick - 1)
        or any switch in switches { switch.tick == tick }
    }
}

// The frames in which a lamp's shutter was open on a route.
pub data Cue { lamp: Size, route: Size, span: Span }

// Whether the lamp was lit on the route for all of it, and not just before or just after.
pub spec fn Cue.is_of(self, stances: [Stance], first: Int) -> Bool {
  @span.first <= @span.last
    and (every tick in @span.first..=@span.last { subject_at(stances, first, tick) == @route })
    and subject_at(stances, first, @span.first - 1) != @route
    and subject_at(stances, first, @span.last + 1) != @route
}

spec fn has_cue(cues: [Cue], lamp: Int, tick: Int) -> Bool {
  any cue in cues { cue.lamp == lamp and cue.span.first <= tick <= cue.span.last }
}

// Whether every cue is true, and every frame in which a lamp is lit is in one.
pub spec fn are_cues_of(cues: [Cue], stances: [List<Stance>], first: Int) -> Bool {
  (every cue in cues {
    cue.lamp < stances.size and cue.is_of(stances[cue.lamp], first)
  })
    and every lamp, own in stances {
      every tick in first..first + own.size - 1 {
        subject_at(own, first, tick) is none or has_cue(cues, lamp, tick)
      }
    }
}

// Adds the cues of a lamp that starts and ends with its shutter closed.
fn add_cues(
  edit cues: List<Cue>,
  lamp: Size,
  switches: [Switch],
  stances: ProofOnly<List<Stance>>,
  first: Int,
) {
  require switches.last()?.subject is none
  proved require are_switches_of(switches, stances, first),
    stances.size > 0,
    stances[0].subject is none
  claim (old cues).is_prefix_of(cues)
  claim every i in old cues.size..cues.size {
    cues[i].lamp == lamp and cues[i].is_of(stances, first)
  }

  claim every tick in first..first + stances.size - 1 {
    subject_at(stances, first, tick) is none or has_cue(cues, lamp, tick)
  }

  for index, switch in switches {
    invariant every tick in first..tick_of(switches, stances, first, index) {
      subject_at(stances, first, tick) is none or has_cue(cues, lamp, tick)
    }

    proof nothing_changes_between(switches, stances, first, index + 1)
    route = switch.route() else continue
    cues.push(Cue {
      lamp,
      route,
      span: Span { first: switch.tick, last: Int(switches[index + 1].tick) - 1 },
    })
  }
}

// Returns the cues in order of their starts. The lists have an item for each lamp.
pub fn cues_of(
  switches: [List<Switch>],
  stances: ProofOnly<List<List<Stance>>>,
  first: Int,
) -> List<Cue> {
  proved require switches.size == stances.size
  proved require every lamp, own in stances {
    own.size > 0 and own[0].subject is none and are_switches_of(switches[lamp], own, first)
  }

  claim are_cues_of(result, stances, first)

  var cues = List<Cue>()
  cues.reserve(switches.sum(own => own.size / 2))
  for lamp, own in switches {
    invariant are_cues_of(cues, stances[..lamp], first)

    add_cues(edit cues, lamp, own, proof_only(stances[lamp]), first)
  }

  cues.sort_by_int(cue => cue.span.first)
  cues
}

// Whether some lamp is on a route all the way from this tick to the next.
pub spec fn is_lit(stances: [List<Stance>], first: Int, route: Int, tick: Int) -> Bool {
  any own in stances {
    subject_at(own, first, tick) is some(subject)
      and subject == route
      and subject_at(own, first, tick + 1) == subject
  }
}

// Whether each moment of each route is either lit or in one of its gaps, and never both.
pub spec fn are_gaps_of(
  found: [List<Span>],
  routes: [Route],
  stances: [List<Stance>],
  first: Int,
) -> Bool {
  found.size == routes.size and every index, route in routes {
    (from, to) = (route.waypoints[0].tick, route.waypoints[route.waypoints.size - 1].tick)
    (every gap in found[index] { from <= gap.first < gap.last <= to }) and every tick in from..to {
      covers(found[index], tick) != is_lit(stances, first, index, tick)
    }
  }
}

pub fn gaps_by_route(
  routes: [Route],
  cues: [Cue],
  stances: ProofOnly<List<List<Stance>>>,
  first: Int,
) -> List<List<Span>> {
  proved require are_cues_of(cues, stances, first),
    every own in stances { own.size > 0 and own[0].subject is none }
  claim are_gaps_of(result, routes, stances, first)

  var lit = List.filled(routes.size, List<Span>())
  for done, cue in cues {
    invariant every route, spans in lit {
      every tick: Int { covers(spans, tick) == is_in_cue(cues[..done], route, tick) }
    }

    if cue.span.length() > 0 { lit[cue.route].push(cue.span) }
  }

  List.filled_by(routes.size, route => gaps(routes[route].span(), lit[route]))
}
