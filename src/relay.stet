// Chooses the lamps and turns that pass one route along, by dynamic programming over its openings.
//
// A leg is a way of lighting the route up to some tick, and of joining an opening there. Legs are
// extended in order of time. A handover happens as early as the new lamp can make it, which leaves
// the old one the most time to unwind. Each opening keeps only the legs that no others beat.
import ./diary { Diary, Opening, Stint, earliest_start, stint_of }
import ./poses { Pose, longest_travel }
import ./runs { Run, shortest_run }
import ./show { Show, Span }

// Less unlit time is better, then fewer handovers, and then nearer lamps.
data Cost { unlit: Int, stints: Int, throw: Int }

Cost is Ordered

// The leg before another, with the opening and the lamp that it used, and the tick that it ended.
// By `rested`, every lamp that has been put out so far can be anywhere.
data Handover { leg: Size, opening: Size, lamp: Size, ended: Int, rested: Int }

// The cost counts the unlit time before `start`.
data Leg { opening: Size, start: Int, cost: Cost, from: Handover? }

type Search {
  show: read Show,
  runs: [Run],
  span: Span,
  openings: [Opening],
  rests: List<Int>,  // For each lamp, the dark frames after which it can be anywhere.
  longest_rest: Int,
  legs: List<Leg> = [],
  unbeaten: List<List<Size>>,           // The legs that each opening has kept.
  waiting: Heap<(Int, Size)> = Heap(),  // The starts and positions of legs to extend.
  best: Cost,                           // The cost of the best way found to the end of the span.
}

fn Search.run(self, opening: Size) -> read Run { @runs[@openings[opening].run] }

fn is_no_worse(leg: Leg, than: Leg) -> Bool {
  if leg.start == than.start { return leg.cost <= than.cost }
  leg.start < than.start
    and (leg.cost.unlit, leg.cost.stints) <= (than.cost.unlit, than.cost.stints)
}

// A leg that's no sooner and no cheaper than another may still have left a lamp better placed. So
// it's only beaten by one whose lamps have all rested since, by one that came the same way, or by
// two that came from different lamps, of which at least one has left the next lamp alone.
fn Search.is_beaten(self, leg: Leg, own_position: Size?) -> Bool {
  var rival_lamp: Size? = none
  for position in @unbeaten[leg.opening] {
    rival = @legs[position]
    if position == own_position or not is_no_worse(rival, leg) { continue }
    came = rival.from else return true
    if came.rested <= leg.start or came.opening == leg.from?.opening { return true }
    if rival_lamp is some(lamp) and lamp != came.lamp { return true }
    rival_lamp = came.lamp
  }

  false
}

// Returns when and where a lamp was last lit, unless it has surely rested by this tick.
fn Search.last_lit(self, latest: Handover?, lamp: Size, tick: Int) -> (Int, Pose)? {
  var handover = try latest
  while handover.lamp != lamp {
    handover = try @legs[handover.leg].from
    if handover.rested <= tick { return none }
  }

  (handover.ended, @run(handover.opening).pose(@show, handover.ended))
}

// The leg that joins an opening at `start`. The leg before it stays lit for as long as it's needed.
fn Search.joining(self, previous: Size?, opening: Size, start: Int) -> Leg {
  run = @run(opening)
  position = previous else {
    unlit = start - @span.first
    return Leg { opening, start, cost: Cost { unlit, stints: 1, throw: run.throw }, from: none }
  }

  leg = @legs[position]
  (lamp, ended) = (@run(leg.opening).lamp, min(start, @openings[leg.opening].span.last))
  rested = max(ended + @rests[lamp], leg.from?.rested else ended)
  Leg {
    opening,
    start,
    cost: Cost {
      unlit: leg.cost.unlit + start - ended,
      stints: leg.cost.stints + 1,
      throw: leg.cost.throw + run.throw,
    },
    from: Handover { leg: position, opening: leg.opening, lamp, ended, rested },
  }
}

fn Search.is_hopeless(self, leg: Leg) -> Bool { leg.cost >= @best or @is_beaten(leg, none) }

// Adds a leg that joins the opening as soon as it can, from `soonest` on, if that's worth keeping.
fn Search.try_joining(edit self, previous: Size?, opening: Size, soonest: Int) {
  span = @openings[opening].span
  within = Span { first: max(span.first, soonest), last: span.last - 1 }
  if within.first > within.last { return }

  // Most legs can be dismissed before the cost of working out any pose.
  var leg = @joining(previous, opening, within.first)
  if @is_hopeless(leg) { return }

  run = @run(opening)
  var latest = copy leg.from
  if edit latest is some(handover) and handover.lamp == run.lamp {
    // A lamp that relieves itself has to go dark, so it puts that off to the end of its opening.
    handover.ended = @openings[handover.opening].span.last
  }

  if @last_lit(latest, run.lamp, within.first) is some((left_at, left)) {
    start = earliest_start(@show, run, within, left_at, left)
    if start > within.last { return }
    leg = @joining(previous, opening, start)
    if @is_hopeless(leg) { return }
  }

  is_flash = leg.from?.ended != leg.start and span.last - leg.start < shortest_run(@show)
  if is_flash { return }
  @unbeaten[opening].push(@legs.size)
  @waiting.push((leg.start, @legs.size), (a, b) => a < b)
  @legs.push(leg)
}

// Tries the openings from position `next` on, for a route that's lit until this tick. A long wait
// isn't tried if a rested lamp could fill part of it and still leave time for what follows.
fn Search.try_later_openings(edit self, previous: Size?, next: Size, lit_until: Int) {
  var filler: Int? = none  // The first start that's sure to have a rested lamp.
  for opening in next..@openings.size {
    (start, rest) = (@openings[opening].span.first, @rests[@run(opening).lamp])
    if filler is some(filled) {
      if start > filled + @longest_rest { return }
      if start > filled + rest { continue }
    } else if start >= lit_until + rest {
      filler = start
    }

    @try_joining(previous, opening, start)
  }
}

// Returns the position of the last leg of the best way, or none if the route can't be lit at all.
fn Search.solve(edit self) -> Size? {
  @try_later_openings(none, 0, @span.first)

  // `current` has those of the first `begun` openings that haven't ended.
  var current = List<Size>(), begun = 0, last_leg: Size? = none
  while @waiting.pop((a, b) => a < b) is some((now, position)) {
    leg = @legs[position]
    if leg.cost >= @best or @is_beaten(leg, position) {
      @unbeaten[leg.opening].retain(kept => kept != position)
      continue
    }

    lit_until = @openings[leg.opening].span.last
    to_the_end = Cost { ..leg.cost, unlit: leg.cost.unlit + @span.last - lit_until }
    if to_the_end < @best { (@best, last_leg) = (to_the_end, position) }

    while @openings.get(begun) is some(opening) and opening.span.first <= now {
      current.push(begun)
      begun += 1
    }

    current.retain(opening => @openings[opening].span.last > now)
    for opening in current { @try_joining(position, opening, now + 1) }
    @try_later_openings(position, begun, lit_until)
  }

  last_leg
}

// A route's stints in order. Each starts as the one before it ends, or later.
pub data Relay { stints: List<Stint>, unlit: Int }

// Plans a span of a route around the diary's bookings. `runs` are the route's.
pub fn plan_relay(show: Show, runs: [Run], span: Span, diary: Diary) -> Relay {
  openings = diary.openings(show, runs, span)
  rests = show.lamps.map(longest_travel)
  var search = Search {
    show,
    runs,
    span,
    openings,
    rests,
    longest_rest: rests.max() else panic("a show has a lamp"),
    unbeaten: List.filled(openings.size, List<Size>()),
    best: Cost { unlit: span.length(), stints: 0, throw: 0 },
  }

  last_leg = search.solve() else return Relay { stints: [], unlit: span.length() }
  var leg = search.legs[last_leg], stints = List<Stint>()
  var end = openings[leg.opening].span.last
  loop {
    stints.push(stint_of(show, runs, openings[leg.opening].run, Span {
      first: leg.start,
      last: end,
    }))

    handover = leg.from else break
    (leg, end) = (search.legs[handover.leg], handover.ended)
  }

  stints.reverse()
  Relay { stints, unlit: search.best.unlit }
}
