// The planner with no tuning. It tries every link, works out every pose exactly, and does one thing
// at a time. The fast one has to book the same stints.
import ./plain_runs { Run, plain_runs_of }
import ./poses { Pose, longest_travel, travel }
import ./runs { shortest_run }
import ./show { Show, Span }

pub data Stint { lamp: Size, route: Size, run: Size, span: Span, first: Pose, last: Pose }

fn stint_of(show: Show, runs: [Run], index: Size, span: Span) -> Stint {
  run = runs[index]
  (first, last) = (run.pose(span.first), run.pose(span.last))
  Stint { lamp: run.lamp, route: run.route, run: index, span, first, last }
}

// Returns the first number in low..high that passes, or high. None after it may fail.
inline fn first_passing(low: Int, high: Int, passes: fn(Int) -> Bool) -> Int {
  var from = low, to = high
  while from < to {
    middle = from + (to - from) / 2
    if passes(middle) { to = middle } else { from = middle + 1 }
  }

  from
}

// Along a run the pose moves by at most a step in each frame. So a lamp that can join a run at one
// tick can join it at any later one, and likewise for leaving it earlier. That allows a search by
// halves, and means that any stretch of an opening is free too.

// Returns the first tick of `within` at which a lamp can be lit on the run, if it was last lit at
// this tick and pose. It's past the end of `within` if there's none.
fn earliest_start(show: Show, run: Run, within: Span, left_at: Int, left: Pose) -> Int {
  lamp = show.lamps[run.lamp]
  surely = max(within.first, left_at + longest_travel(lamp))
  first_passing(max(within.first, left_at), min(surely, within.last + 1), tick => {
    tick - left_at >= travel(lamp, left, run.pose(tick))
  })
}

// Returns the last tick of `within` at which a lamp can leave the run and be in time for `next`.
// It's before the start of `within` if there's none.
fn latest_end(show: Show, run: Run, within: Span, next: Stint) -> Int {
  lamp = show.lamps[run.lamp]
  surely = min(within.last, next.span.first - longest_travel(lamp))
  too_late = first_passing(
    max(within.first, surely + 1),
    min(within.last, next.span.first) + 1,
    tick => {
      next.span.first - tick < travel(lamp, run.pose(tick), next.first)
    },
  )

  min(too_late - 1, within.last)
}

// A stretch of a run that its lamp is free for, with time to get there and to get away.
data Opening { run: Size, span: Span }

// Each lamp's stints, in order of time.
type Diary { by_lamp: List<List<Stint>> }

fn Diary.new(show: Show) -> Diary { Diary { by_lamp: show.lamps.map(_ => List<Stint>()) } }

// The position of the lamp's first stint that starts after this tick.
fn Diary.after(self, lamp: Size, tick: Int) -> Size {
  @by_lamp[lamp].partition_point(stint => stint.span.first <= tick)
}

fn Diary.next_after(self, stint: Stint) -> Stint? {
  @by_lamp[stint.lamp].get(@after(stint.lamp, stint.span.first))
}

fn Diary.book(edit self, stints: [Stint]) {
  for stint in stints {
    @by_lamp[stint.lamp].insert(@after(stint.lamp, stint.span.first), stint)
  }
}

fn Diary.cancel(edit self, stints: [Stint]) {
  for stint in stints {
    booked = @by_lamp[stint.lamp].remove(@after(stint.lamp, stint.span.first) - 1)
    if booked != stint { panic("only a stint that was booked is canceled") }
  }
}

// Returns the openings in a span, in order of their starts.
fn Diary.openings(self, show: Show, runs: [Run], within: Span) -> List<Opening> {
  var found = List<Opening>()
  for index, run in runs {
    wanted = run.span.shared_with(within)
    if wanted.length() <= 0 { continue }
    stints = @by_lamp[run.lamp]

    // Try the free time before each of these stints.
    for next in @after(run.lamp, wanted.first)..=@after(run.lamp, wanted.last) {
      var span = wanted
      if stints.get(next - 1) is some(before) {
        span.first = earliest_start(show, run, span, before.span.last, before.last)
      }

      if stints.get(next) is some(after) { span.last = latest_end(show, run, span, after) }
      if span.length() >= shortest_run(show) { found.push(Opening { run: index, span }) }
    }
  }

  found.sort_by_int(opening => opening.span.first)
  found
}

// Less unlit time is better, then fewer handovers, and then nearer lamps.
data Cost { unlit: Int, stints: Int, throw: Int }

Cost is Ordered

// The link before another, with the opening and the lamp that it used, and the tick that it ended.
// By `rested`, every lamp that has been put out so far can be anywhere.
data Handover { link: Size, opening: Size, lamp: Size, ended: Int, rested: Int }

// The cost counts the unlit time before `start`.
data Link { opening: Size, start: Int, cost: Cost, from: Handover? }

type Search {
  show: read Show,
  runs: [Run],
  span: Span,
  openings: [Opening],
  rests: List<Int>,  // For each lamp, the dark frames after which it can be anywhere.
  longest_rest: Int,
  links: List<Link> = [],
  unbeaten: List<List<Size>>,           // The links that each opening has kept.
  waiting: Heap<(Int, Size)> = Heap(),  // The starts and positions of links to extend.
  best: Cost,                           // The cost of the best way found to the end of the span.
}

fn Search.run(self, opening: Size) -> read Run { @runs[@openings[opening].run] }

fn is_no_worse(link: Link, than: Link) -> Bool {
  if link.start == than.start { return link.cost <= than.cost }
  link.start < than.start
    and (link.cost.unlit, link.cost.stints) <= (than.cost.unlit, than.cost.stints)
}

// A link that's no sooner and no cheaper than another may still have left a lamp better placed. So
// it's only beaten by one whose lamps have all rested since, by one that came the same way, or by
// two that came from different lamps, of which at least one has left the next lamp alone.
fn Search.is_beaten(self, link: Link, own_position: Size?) -> Bool {
  var rival_lamp: Size? = none
  for position in @unbeaten[link.opening] {
    rival = @links[position]
    if position == own_position or not is_no_worse(rival, link) { continue }
    came = rival.from else return true
    if came.rested <= link.start or came.opening == link.from?.opening { return true }
    if rival_lamp is some(lamp) and lamp != came.lamp { return true }
    rival_lamp = came.lamp
  }

  false
}

// Returns when and where a lamp was last lit, unless it has surely rested by this tick.
fn Search.last_lit(self, latest: Handover?, lamp: Size, tick: Int) -> (Int, Pose)? {
  var handover = try latest
  while handover.lamp != lamp {
    handover = try @links[handover.link].from
    if handover.rested <= tick { return none }
  }

  (handover.ended, @run(handover.opening).pose(handover.ended))
}

// The link that joins an opening at `start`. The link before it stays lit for as long as it's
// needed.
fn Search.joining(self, previous: Size?, opening: Size, start: Int) -> Link {
  run = @run(opening)
  position = previous else {
    unlit = start - @span.first
    return Link { opening, start, cost: Cost { unlit, stints: 1, throw: run.throw }, from: none }
  }

  link = @links[position]
  (lamp, ended) = (@run(link.opening).lamp, min(start, @openings[link.opening].span.last))
  rested = max(ended + @rests[lamp], link.from?.rested else ended)
  Link {
    opening,
    start,
    cost: Cost {
      unlit: link.cost.unlit + start - ended,
      stints: link.cost.stints + 1,
      throw: link.cost.throw + run.throw,
    },
    from: Handover { link: position, opening: link.opening, lamp, ended, rested },
  }
}

fn Search.is_hopeless(self, link: Link) -> Bool { link.cost >= @best or @is_beaten(link, none) }

// Adds a link that joins the opening as soon as it can, from `soonest` on, if that's worth keeping.
fn Search.try_joining(edit self, previous: Size?, opening: Size, soonest: Int) {
  span = @openings[opening].span
  within = Span { first: max(span.first, soonest), last: span.last - 1 }
  if within.first > within.last { return }

  // Most links can be dismissed before the cost of working out any pose.
  var link = @joining(previous, opening, within.first)
  if @is_hopeless(link) { return }

  run = @run(opening)
  var latest = copy link.from
  if edit latest is some(handover) and handover.lamp == run.lamp {
    // A lamp that relieves itself has to go dark, so it puts that off to the end of its opening.
    handover.ended = @openings[handover.opening].span.last
  }

  if @last_lit(latest, run.lamp, within.first) is some((left_at, left)) {
    start = earliest_start(@show, run, within, left_at, left)
    if start > within.last { return }
    link = @joining(previous, opening, start)
    if @is_hopeless(link) { return }
  }

  is_flash = link.from?.ended != link.start and span.last - link.start < shortest_run(@show)
  if is_flash { return }
  @unbeaten[opening].push(@links.size)
  @waiting.push((link.start, @links.size), (a, b) => a < b)
  @links.push(link)
}

// Tries the openings from position `next` on, for a route that's lit until this tick. A long wait
// isn't tried if a rested lamp could fill some of it and still leave time for what follows.
fn Search.try_later_openings(edit self, previous: Size?, next: Size, lit_until: Int) {
  var filler: Int? = none  // The first start that's sure to have a rested lamp.
  for opening in next..@openings.size {
    (start, rest) = (@openings[opening].span.first, @rests[@run(opening).lamp])
    if filler is some(filled) {
      if start > filled + @longest_rest { return }
      if start > filled + rest { continue }
    } else if start >= lit_until + rest {
      filler = start
    }

    @try_joining(previous, opening, start)
  }
}

// Returns the position of the last link of the best way, or none if the route can't be lit at all.
fn Search.solve(edit self) -> Size? {
  @try_later_openings(none, 0, @span.first)

  // `current` has those of the first `begun` openings that haven't ended.
  var current = List<Size>(), begun = 0, last_link: Size? = none
  while @waiting.pop((a, b) => a < b) is some((now, position)) {
    link = @links[position]
    if link.cost >= @best or @is_beaten(link, position) {
      @unbeaten[link.opening].retain(kept => kept != position)
      continue
    }

    lit_until = @openings[link.opening].span.last
    to_the_end = Cost { ..link.cost, unlit: link.cost.unlit + @span.last - lit_until }
    if to_the_end < @best { (@best, last_link) = (to_the_end, position) }

    while @openings.get(begun) is some(opening) and opening.span.first <= now {
      current.push(begun)
      begun += 1
    }

    current.retain(opening => @openings[opening].span.last > now)
    for opening in current { @try_joining(position, opening, now + 1) }
    @try_later_openings(position, begun, lit_until)
  }

  last_link
}

// A route's stints in order. Each starts as the one before it ends, or later.
data Relay { stints: List<Stint>, unlit: Int }

// Plans a span of a route around the diary's bookings. `runs` are the route's.
fn plan_relay(show: Show, runs: [Run], span: Span, diary: Diary) -> Relay {
  openings = diary.openings(show, runs, span)
  rests = show.lamps.map(longest_travel)
  var search = Search {
    show,
    runs,
    span,
    openings,
    rests,
    longest_rest: rests.max() else panic("a show has a lamp"),
    unbeaten: List.filled(openings.size, List<Size>()),
    best: Cost { unlit: span.length(), stints: 0, throw: 0 },
  }

  last_link = search.solve() else return Relay { stints: [], unlit: span.length() }
  var link = search.links[last_link], stints = List<Stint>()
  var end = openings[link.opening].span.last
  loop {
    stints.push(stint_of(show, runs, openings[link.opening].run, Span {
      first: link.start,
      last: end,
    }))

    handover = link.from else break
    (link, end) = (search.links[handover.link], handover.ended)
  }

  stints.reverse()
  Relay { stints, unlit: search.best.unlit }
}

type Planner { show: read Show, runs: List<List<Run>>, diary: Diary, relays: List<Relay> = [] }

// The stints of a route that touch some span, which start at `position` in its relay, and the span
// widened to hold them.
data Passage { route: Size, position: Size, span: Span, relay: Relay }

fn Planner.passage(self, route: Size, around: Span) -> Passage {
  all = @relays[route].stints
  position = all.partition_point(stint => stint.span.last <= around.first)
  stints = all[position..all.partition_point(stint => stint.span.first < around.last)]
  span = Span {
    first: min(around.first, stints.first()?.span.first else around.first),
    last: max(around.last, stints.last()?.span.last else around.last),
  }

  unlit = span.length() - stints.sum(stint => stint.span.length())
  Passage { route, position, span, relay: Relay { stints: copy stints, unlit } }
}

fn Planner.replan(self, passage: Passage) -> Relay {
  plan_relay(@show, @runs[passage.route], passage.span, @diary)
}

fn Planner.replace_passage(edit self, passage: Passage, new: Relay) {
  edit relay = @relays[passage.route]
  after = relay.stints[passage.position + passage.relay.stints.size..]
  relay.stints = relay.stints[..passage.position] + new.stints + after
  relay.unlit += new.unlit - passage.relay.unlit
  @diary.book(new.stints)
}

// Lets a route choose before an earlier one for the time that they share, if that lights it more
// and the earlier one no less. Returns the span of the swap, if it makes one.
fn Planner.try_going_first(edit self, route: Size, earlier: Size) -> Span? {
  shared = @show.routes[route].span().shared_with(@show.routes[earlier].span())
  if shared.length() <= 0 { return none }
  (ours, theirs) = (@passage(route, shared), @passage(earlier, shared))
  if ours.relay.unlit == 0 { return none }

  @diary.cancel(ours.relay.stints)
  @diary.cancel(theirs.relay.stints)
  wanted = @replan(ours)
  if wanted.unlit < ours.relay.unlit {
    @diary.book(wanted.stints)
    moved = @replan(theirs)
    @diary.cancel(wanted.stints)
    if moved.unlit <= theirs.relay.unlit {
      @replace_passage(ours, wanted)
      @replace_passage(theirs, moved)
      return ours.span.joined_with(theirs.span)
    }
  }

  @diary.book(ours.relay.stints)
  @diary.book(theirs.relay.stints)
  none
}

// The stretches of a route whose ticks are unlit, and pass a test.
fn Planner.gaps_where(self, route: Size, is_wanted: fn(Int) -> Bool) -> List<(Size, Int, Int)> {
  (whole, stints) = (@show.routes[route].span(), @relays[route].stints[..])
  var found = List<(Size, Int, Int)>()
  for next in 0..=stints.size {
    from = stints.get(next - 1)?.span.last else whole.first
    for tick in from..(stints.get(next)?.span.first else whole.last) {
      if not is_wanted(tick) { continue }
      if edit found.last() is some(gap) and gap.2 == tick {
        gap.2 = tick + 1
      } else {
        found.push((route, tick, tick + 1))
      }
    }
  }

  found
}

// A better plan for a gap and the stints beside it, or else for the gap alone.
fn Planner.mend_for(edit self, route: Size, first: Int, last: Int) -> (Passage, Relay)? {
  for margin in [shortest_run(@show), 0] {
    around = Span { first: first - margin, last: last + margin }
    passage = @passage(route, around.shared_with(@show.routes[route].span()))
    @diary.cancel(passage.relay.stints)
    relay = @replan(passage)
    @diary.book(passage.relay.stints)
    if relay.unlit < passage.relay.unlit { return (passage, relay) }
  }

  none
}

// Mends the newest route's gaps, and then those that are near any change.
fn Planner.mend(edit self, newest: Size, take changed: List<Span>) {
  longest_rest = @show.lamps.map(longest_travel).max() else panic("a show has a lamp")
  reach = longest_rest + shortest_run(@show)
  var found = @gaps_where(newest, _ => true)
  loop {
    for route in 0..=newest {
      found.append(
        @gaps_where(
          route,
          tick => changed.any(span => span.first - reach <= tick < span.last + reach),
        )
      )
    }

    var mendable = List<(Size, Int, Int)>()
    for gap in found.sorted() {
      if @mend_for(gap.0, gap.1, gap.2) is not none { mendable.push_unique(gap) }
    }

    if mendable.is_empty() { return }
    (found, changed) = ([], [])
    for (route, first, last) in mendable {
      (passage, relay) = @mend_for(route, first, last) else continue
      @diary.cancel(passage.relay.stints)
      @replace_passage(passage, relay)
      changed.push(passage.span)
    }
  }
}

fn Planner.add_route(edit self, route: Size) {
  span = @show.routes[route].span()
  @relays.push(plan_relay(@show, @runs[route], span, @diary))
  @diary.book(@relays[route].stints)
  if @relays[route].unlit == 0 { return }

  // No room that's made can do better than having every lamp free.
  unavoidable = plan_relay(@show, @runs[route], span, Diary(@show)).unlit
  var swapped = List<Span>()
  for earlier in reverse 0..route {
    if @relays[route].unlit > unavoidable and @try_going_first(route, earlier) is some(swap) {
      swapped.push(swap)
    }
  }

  @mend(route, swapped)
}

// Keeps each lamp on until half a second after the next is on, as far as its run and its next
// booking allow, so that a handover is a blend and not a cut.
fn Planner.linger(edit self, route: Size) {
  stints = copy @relays[route].stints
  for index, stint in stints {
    run = @runs[route][stint.run]
    var last = run.span.last
    if stints.get(index + 1) is some(next) {
      last = min(last, next.span.first + @show.rate.ceil_div(2))
    }

    if @diary.next_after(stint) is some(booked) {
      last = latest_end(@show, run, Span { first: stint.span.last, last }, booked)
    }

    longer = stint_of(@show, @runs[route], stint.run, Span { ..stint.span, last })
    @diary.cancel([stint])
    @diary.book([longer])
  }
}

// Returns each lamp's stints.
pub fn plain_plan(show: Show) -> List<List<Stint>> {
  runs = List.filled_by(show.routes.size, route => plain_runs_of(show, route))
  var planner = Planner { show, runs, diary: Diary(show) }
  for route in 0..show.routes.size { planner.add_route(route) }
  for route in 0..show.routes.size { planner.linger(route) }
  planner.diary.by_lamp
}
