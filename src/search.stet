// Chooses the lamps and turns that pass one route along, by dynamic programming over its openings.
//
// A link is a way of lighting the route up to some tick, and of joining an opening there. Links are
// extended in order of time. A handover happens as early as the new lamp can make it, which leaves
// the old one the most time to unwind. Each opening keeps only the links that no others beat.
//
// A search has a budget, and drops each link whose rank and outlook add up to more. That changes
// nothing for the other links, since they can neither come from such a link nor be beaten by one.
//
// It counts its steps, and its effort says when to give up and what to leave out.
import ./diary { Diary, Opening }
import ./effort { Effort, steps_to_time }
import ./outlook { one_stint, unlit_tick }
import ./poses { shutter_frames }
import ./runs { Runs, shortest_run }
import ./show { Show, Span }
import ./timing { earliest_return }

// A lower rank is better, and then nearer lamps.
data Cost { rank: Int, throw: Int }

Cost is Ordered

// Stands for no link, opening or tick. It's below any real one.
const nothing: i32 = -1

// The link before another, with the opening and the lamp that it used, and the tick that it ended.
// By `rested`, every lamp that has been put out so far can be anywhere.
data Handover { link: i32, opening: i32, lamp: i32, ended: i32, rested: i32 }

const no_handover = Handover {
  link: nothing,
  opening: nothing,
  lamp: nothing,
  ended: nothing,
  rested: nothing,
}

// The cost counts the unlit time before `start`. `rival` is the next link that its opening has
// kept.
data Link { cost: Cost, opening: i32, start: i32, from: Handover, rival: i32 = nothing }

// An opening, and what the search has learned of it.
data Slot {
  first: i32,
  last: i32,
  lamp: i32,
  rest: i32,  // The dark frames after which the lamp can be anywhere.
  run: i32,
  throw: i32,
  unbeaten: i32 = nothing,  // The first link that it has kept, in order of their starts.
  offered: i32 = nothing,   // The latest of its links that tried all the later openings.
  held_up: i32 = nothing,   // The last of those openings whose lamp that link had left unrested.
  relieved: i32 = nothing,  // The latest opening of its own lamp that it was timed from,
  relief: i32 = nothing,    // and the first tick at which it can follow that.
  first_bar: Cost,          // A link that costs this much is no use at its first tick.
  later_bar: Int,           // Nor is one of this rank at any tick that's still to come.
}

pub data OutOfSteps {}

// `after` has each opening's outlook. The openings are in order of their starts.
pub data Problem {
  show: read Show,
  runs: read Runs,
  diary: read Diary,
  span: Span,
  openings: [Opening],
  after: [Int],
  budget: Int,
  effort: Effort,
}

// A search drops the links that it has no more use for whenever it has made about this many.
const sweep_after = 1000

pub type Search {
  problem: Problem,
  shortest: Int,
  longest_rest: Int,
  slots: List<Slot> = [],  // For the openings that it has looked at so far.
  begun: Size = 0,
  current: List<i32> = [],  // Those of the first `begun` openings that haven't ended.
  links: List<Link> = [],
  pinned: Size = 0,  // How many links have to keep their positions.
  sweep_at: Size = sweep_after,
  waiting: Heap<Int> = Heap(),  // The links to extend, each as its start and then its position.
  best: Cost,                   // The cost of the best way found to the end of the span.
  last_link: i32 = nothing,     // That way's.
  steps: Int = 0,
}

// The link starts no later than `start`.
inline fn is_no_worse(link: Link, start: Int, cost: Cost) -> Bool {
  is_sooner = Int(link.start) < start
  wins_tie = is_sooner | (link.cost.throw <= cost.throw)
  link.cost.rank < cost.rank + Int(wins_tie)
}

// Notes that any link is beaten if it's no sooner and no cheaper than this.
inline fn Slot.bar(edit self, start: Int, cost: Cost, now: Int) {
  // Links that start from now on may yet be dropped, but not before their opening has begun.
  if start < now {
    @later_bar = min(@later_bar, cost.rank)
  } else if start == @first and cost < @first_bar {
    @first_bar = cost
  }
}

// A link that's no sooner and no cheaper than another may still have left a lamp better placed. So
// it's only beaten by one whose lamps have all rested since, by one that came the same way, or by
// two that came from different lamps, of which at least one has left the next lamp alone.
inline fn Search.is_beaten(edit self, link: Link, own_position: Int, now: Int) -> Bool {
  edit slot = @slots[link.opening]
  var next = slot.unbeaten, found = nothing
  while next != nothing {
    (position, rival) = (next, @links[next])
    if rival.start > link.start { break }
    (next, @steps) = (rival.rival, @steps + 1)
    if position == own_position or not is_no_worse(rival, link.start, link.cost) { continue }
    if rival.from.rested <= link.start {
      slot.bar(max(rival.start, rival.from.rested), rival.cost, now)
      return true
    }

    if @links.get(found) is some(other) and other.from.lamp != rival.from.lamp {
      slot.bar(max(rival.start, other.start), max(rival.cost, other.cost), now)
      return true
    }

    if rival.from.opening == link.from.opening { return true }
    if @problem.effort.remembers_only_lamps() and rival.from.lamp == link.from.lamp { return true }
    found = position
  }

  false
}

// A link that's being extended. The search starts from one that has lit nothing.
data Source { cost: Cost, now: Int, lit_until: i32, rest: i32, handover: Handover }

// The link that joins an opening at `start`. The link before it stays lit for as long as it's
// needed.
inline fn Source.joining(self, opening: Size, slot: Slot, start: Int) -> Link {
  ended = min(i32(start), @lit_until)
  cost = Cost {
    rank: @cost.rank + (start - Int(ended)) * unlit_tick + one_stint,
    throw: @cost.throw + Int(slot.throw),
  }

  from = Handover { ..@handover, ended, rested: max(ended + @rest, @handover.rested) }
  Link {
    cost,
    opening: i32(opening),
    start: i32(start),
    from: if from.link == nothing { no_handover } else { from },
  }
}

// Returns the handover at which a lamp went out, unless it has surely rested by this tick.
inline fn Search.last_lit(self, source: Source, lamp: i32, tick: Int) -> Handover? {
  // A lamp that relieves itself has to go dark, so it puts that off to the end of its opening.
  var handover = Handover { ..source.handover, ended: source.lit_until }
  while handover.lamp != lamp {
    if handover.rested <= tick { return none }
    handover = @links[handover.link].from
  }

  handover
}

inline fn Search.queue(edit self, position: Int) {
  @waiting.push((Int(@links[position].start) << 32) + position, (a, b) => a < b)
}

inline fn Search.keep(edit self, link: Link) {
  position = i32(@links.size)
  var sooner = nothing, rival = @slots[link.opening].unbeaten
  while rival != nothing and @links[rival].start < link.start {
    (sooner, rival) = (rival, @links[rival].rival)
  }

  if sooner == nothing {
    @slots[link.opening].unbeaten = position
  } else {
    @links[sooner].rival = position
  }

  @links.push(Link { ..link, rival })
  @queue(position)
}

inline fn Search.is_hopeless(edit self, link: Link, now: Int) -> Bool {
  link.cost >= @best
    or link.cost.rank >= @slots[link.opening].later_bar
    or @is_beaten(link, nothing, now)
}

// Adds a link that joins the opening as soon as it can, from `soonest` on, if that's worth keeping.
// Returns false if it finds that the lamp can't get there in time.
fn Search.try_joining(edit self, source: Source, opening: Size, soonest: Int) -> Bool {
  slot = @slots[opening]
  (last, rest, lamp) = (Int(slot.last), slot.rest, slot.lamp)
  is_same_lamp = lamp == source.handover.lamp
  is_timed = is_same_lamp and slot.relieved == source.handover.opening
  ready = if is_timed { Int(slot.relief) } else { Int(source.lit_until) + shutter_frames }
  hoped = if is_same_lamp { max(soonest, ready) } else { soonest }
  if is_same_lamp and last - hoped < @shortest { return false }

  // Most links can be dismissed before the cost of working out any pose.
  var link = source.joining(opening, slot, hoped)
  if @is_hopeless(link, source.now) { return true }

  if not is_timed and @last_lit(source, lamp, hoped) is some(left) and left.ended + rest > hoped {
    @steps += steps_to_time
    start = @earliest_start(left, opening, hoped)
    if is_same_lamp {
      (@slots[opening].relieved, @slots[opening].relief) = (left.opening, i32(start))
    } else if start > hoped {
      edit held_up = @slots[source.handover.opening].held_up
      held_up = max(held_up, i32(opening))
    }

    if start >= last { return false }
    link = source.joining(opening, @slots[opening], start)
    if start > hoped and @is_hopeless(link, source.now) { return true }
  }

  is_flash = link.from.ended != link.start and last - Int(link.start) < @shortest
  if not is_flash { @keep(link) }
  not is_flash
}

fn Search.earliest_start(self, left: Handover, opening: Size, soonest: Int) -> Int {
  slot = @slots[opening]
  within = Span { first: soonest, last: slot.last - 1 }
  earliest_return(
    @problem.show,
    @problem.runs,
    slot.run,
    within,
    left.ended,
    @slots[left.opening].run,
    slot.rest,
  )
}

// Tries the openings that have begun, and forgets those that have ended.
inline fn Search.try_current_openings(edit self, source: Source) {
  (start, rank) = (source.now + 1, source.cost.rank + one_stint)
  var kept = 0
  for index in 0..@current.size {
    opening = @current[index]
    last = Int(@slots[opening].last)
    @current[kept] = opening
    kept += Int(last > source.now)
    if (last > start) & (rank < @slots[opening].later_bar) {
      _ = @try_joining(source, opening, start)
    }
  }

  @steps += @current.size
  @current.truncate(kept)
}

fn Search.add_slots(edit self) {
  end = min(@slots.size + 128, @problem.openings.size)
  @slots.reserve(end - @slots.size)
  for index in @slots.size..end {
    (opening, bar) = (@problem.openings[index], @problem.budget - @problem.after[index] + 1)
    run = @problem.runs.all[opening.run]
    @slots.push(Slot {
      first: opening.first,
      last: opening.last,
      lamp: i32(run.lamp),
      rest: i32(@problem.diary.rests[run.lamp]),
      run: i32(opening.run),
      throw: run.throw,
      first_bar: Cost { rank: bar, throw: 0 },
      later_bar: bar,
    })
  }
}

// Tries the openings in `next..end`. A long wait isn't tried if a rested lamp could fill some of it
// and still leave time for what follows.
fn Search.try_later_openings(edit self, source: Source, next: Size, end: Int) {
  var filler: Int? = none  // The first start that's sure to have a rested lamp.
  var left = @problem.effort.look_ahead()
  for opening in next..end {
    @steps += 1
    if opening == @slots.size { @add_slots() }
    slot = @slots[opening]
    (start, rest) = (Int(slot.first), Int(slot.rest))
    if filler is some(filled) {
      if start > filled + @longest_rest { return }
      if start > filled + rest { continue }
    } else if start >= Int(source.lit_until) + rest {
      filler = start
    }

    is_barred = source.joining(opening, slot, start).cost >= slot.first_bar
    if is_barred or @try_joining(source, opening, start) {
      left -= Int(start > Int(source.lit_until))
      if left == 0 { return }
    }
  }
}

inline fn Search.extend(edit self, position: i32) {
  link = @links[position]
  (opening, cost, slot) = (link.opening, link.cost, @slots[link.opening])
  handover = Handover { ..link.from, link: position, opening, lamp: slot.lamp }
  source = Source { cost, now: link.start, lit_until: slot.last, rest: slot.rest, handover }
  to_the_end = Cost { ..cost, rank: cost.rank + (@problem.span.last - Int(slot.last)) * unlit_tick }
  if to_the_end < @best { (@best, @last_link) = (to_the_end, position) }

  // A link that's no cheaper than an earlier one can only do better where that one was held up.
  is_repeat = @links.get(slot.offered) is some(earlier) and earlier.cost <= cost
  end = if is_repeat { Int(slot.held_up) + 1 } else { @problem.openings.size }
  if not is_repeat { @slots[opening].offered = position }
  @try_current_openings(source)
  @try_later_openings(source, @begun, end)
}

fn Search.drop_link(edit self, position: i32) {
  (opening, rival) = (@links[position].opening, @links[position].rival)
  var sooner = @slots[opening].unbeaten
  if sooner == position {
    @slots[opening].unbeaten = rival
    return
  }

  while @links[sooner].rival != position { sooner = @links[sooner].rival }
  @links[sooner].rival = rival
}

pub fn Search.new(problem: Problem) -> Search {
  var search = Search {
    problem,
    shortest: shortest_run(problem.show),
    longest_rest: problem.diary.longest_rest(),
    best: Cost { rank: problem.span.length() * unlit_tick, throw: 0 },
  }

  search.links.reserve(min(4 * problem.openings.size, 256))
  search.current.reserve(32)
  start = Source {
    cost: Cost { rank: 0, throw: 0 },
    now: nothing,
    lit_until: i32(problem.span.first),
    rest: 0,
    handover: no_handover,
  }

  search.try_later_openings(start, 0, problem.openings.size)
  search
}

// Those that it has looked at, and that go on after the tick.
fn Search.live_openings(self, tick: Int) -> List<i32> {
  var openings = @current + List.filled_by(@slots.size - @begun, i => i32(@begun + i))
  openings.retain(opening => @slots[opening].last > tick)
  openings
}

fn Search.unbeaten_links(self, openings: [i32]) -> List<i32> {
  var positions = List<i32>()
  for opening in openings {
    var position = @slots[opening].unbeaten
    while position != nothing {
      positions.push(position)
      position = @links[position].rival
    }
  }

  positions
}

// Keeps only the links that lead to a live opening or to the best way, in the same order.
fn Search.sweep(edit self, now: Int) {
  // These two lists start with an item for `nothing`.
  var is_kept = List.filled(@links.size + 1, false), moved = List.filled(@links.size + 1, nothing)
  live = @live_openings(now)
  is_kept[..@pinned + 1].fill(true)
  for position in @unbeaten_links(live) + [@last_link] { is_kept[position + 1] = true }
  for position, link in reverse @links {
    if is_kept[position + 1] { is_kept[link.from.link + 1] = true }
  }

  var count = 0
  for position in 0..@links.size {
    if not is_kept[position + 1] { continue }
    @links[count] = @links[position]
    moved[position + 1] = i32(count)
    count += 1
  }

  @links.truncate(count)
  for edit link in @links {
    (link.from.link, link.rival) = (moved[link.from.link + 1], moved[link.rival + 1])
  }

  (@last_link, @sweep_at) = (moved[@last_link + 1], 2 * count + sweep_after)
  for opening in live {
    edit slot = @slots[opening]
    (slot.unbeaten, slot.offered) = (moved[slot.unbeaten + 1], moved[slot.offered + 1])
  }

  waiting = replace(edit @waiting, Heap())
  for key in waiting.unordered() { @queue(moved[i32.wrap(key) + 1]) }
}

// Extends each link that starts before the tick.
pub fn Search.run_until(edit self, tick: Int) {
  while @waiting.peek() is some(key) and (key >> 32) < tick {
    (now, position) = (key >> 32, i32.wrap(key))
    _ = @waiting.pop((a, b) => a < b)
    link = @links[position]
    if link.cost >= @best or @is_beaten(link, position, now) {
      @drop_link(position)
      continue
    }

    while @slots.get(@begun) is some(slot) and slot.first <= now {
      @current.push(i32(@begun))
      @begun += 1
    }

    @extend(position)
    if @problem.effort.is_spent(@steps, @begun) { fail OutOfSteps {} }
    if @links.size >= @sweep_at { @sweep(now) }
  }
}

pub fn Search.is_within_budget(self) -> Bool { @best.rank <= @problem.budget }

// A way that's being traced back from its end. Each of its openings is cut down to the time that's
// used. `link` is the next to add, which is lit until `end`.
pub data Way { openings: List<Opening> = [], link: i32, end: Int }

pub fn Search.best_way(self) -> Way { Way { link: @last_link, end: @problem.span.last } }

// Stops at a link whose position is before `oldest`.
pub fn Search.trace_back(self, edit way: Way, oldest: Size) {
  while way.link >= oldest {
    link = @links[way.link]
    slot = @slots[link.opening]
    way.openings.push(Opening(slot.run, Span {
      first: link.start,
      last: min(way.end, Int(slot.last)),
    }))

    (way.link, way.end) = (link.from.link, link.from.ended)
  }
}

// All that the rest of a search depends on. Costs are counted from the best so far, openings from
// the last, and links only by their order, so two searches that began apart can have the same
// state.
pub data State { openings: List<i32> = [], links: List<(Link, List<Handover>)> = [] }

pub data Checkpoint {
  state: State,
  positions: List<i32>,  // Of the state's links.
  links: Size,           // How many there had been in all.
}

// The search has been run until this tick. Its links so far keep their positions from now on.
pub fn Search.checkpoint(edit self, tick: Int) -> Checkpoint {
  @sweep(tick)
  @pinned = @links.size
  (count, live) = (i32(@problem.openings.size), @live_openings(tick))
  begun = live.filter(opening => @slots[opening].first <= tick)
  var state = State { openings: begun.map(opening => opening - count) }
  positions = @unbeaten_links(live).sorted()
  for position in positions {
    link = @links[position]
    var handovers = List<Handover>(), handover = link.from
    while handover.rested > tick {
      if not handovers.any(later => later.lamp == handover.lamp) {
        handovers.push(Handover { ..handover, link: nothing, opening: handover.opening - count })
      }

      handover = @links[handover.link].from
    }

    cost = Cost { rank: link.cost.rank - @best.rank, throw: link.cost.throw - @best.throw }
    from = Handover { ..no_handover, opening: link.from.opening - count }
    state.links.push(
      (Link { cost, opening: link.opening - count, start: link.start, from }, handovers)
    )
  }

  Checkpoint { state, positions, links: @links.size }
}
