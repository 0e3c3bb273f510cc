// Makes room for a route that's partly unlit, by letting it choose before each earlier one in turn.
//
// The earlier routes are cut into a few groups, which are rehearsed side by side on copies of the
// diary. Their attempts are then taken in order, and one is made again if the diary really differs
// near it. So the result is that of making them one at a time.
import parallel
import ./diary { Diary, Passage, Stint }
import ./relay { RelayPlanner }
import ./show { Span }

pub data Newcomer { relays: read RelayPlanner, route: Size }

// An earlier route, and the time that it shares with the newcomer.
pub data Rival { route: Size, shared: Span }

// It lights the newcomer for `gain` more ticks.
data Swap { gain: Int, canceled: List<Stint>, booked: List<Stint> }

// It changes only what's in the span, and depends only on what's within a lamp's rest of that.
data Attempt { span: Span, swap: Swap? }

// Returns the gain.
fn Attempt.apply(self, edit diary: Diary) -> Int {
  swap = @swap else return 0
  diary.cancel(swap.canceled)
  diary.book(swap.booked)
  swap.gain
}

// Plans our passage and then theirs, if that lights ours more and theirs no less.
fn Newcomer.swap(self, diary: Diary, ours: Passage, theirs: Passage) -> Swap? {
  if ours.unlit() == 0 { return none }
  var others = diary.excerpt(
    ours.span.joined_with(theirs.span),
    stint => not ours.has(stint) and not theirs.has(stint),
  )
  wanted = try @relays.plan_within(ours.route, ours.span, others, ours.unlit() - 1)
  others.book(wanted.stints)
  at_least = others.surely_unlit(@relays.show, @relays.runs[theirs.route], theirs.span)
  if at_least > theirs.unlit() { return none }
  moved = try @relays.plan_within(theirs.route, theirs.span, others, theirs.unlit())
  Swap {
    gain: ours.unlit() - wanted.unlit,
    canceled: ours.stints + theirs.stints,
    booked: wanted.stints + moved.stints,
  }
}

fn Newcomer.attempt(self, diary: Diary, rival: Rival) -> Attempt {
  [ours, theirs] = diary.passages([@route, rival.route], rival.shared)
  Attempt { span: ours.span.joined_with(theirs.span), swap: @swap(diary, ours, theirs) }
}

// Makes the attempts in order on a copy of the diary, until they have gained what's wanted.
fn Newcomer.rehearse(self, diary: Diary, rivals: [Rival], wanted: Int) -> List<Attempt> {
  if rivals is [only] { return [@attempt(diary, only)] }
  var shared = rivals[0].shared
  for rival in rivals { shared = shared.joined_with(rival.shared) }
  var reach = shared
  for lamp in 0..diary.by_lamp.size {
    for stint in diary.during(lamp, shared) { reach = reach.joined_with(stint.span()) }
  }

  var draft = diary.excerpt(reach, _ => true), attempts = List<Attempt>(), gained = 0
  for rival in rivals {
    if gained >= wanted { break }
    attempt = @attempt(draft, rival)
    gained += attempt.apply(edit draft)
    attempts.push(attempt)
  }

  attempts
}

// Returns the positions at which the groups start and end. Each has about as much time to plan.
fn group_bounds(rivals: [Rival]) -> List<Int> {
  groups = (rivals.size / 50).clamp(4, 16)
  total = rivals.sum(rival => rival.shared.length())
  var bounds: List<Int> = [0], passed = 0
  for index, rival in rivals {
    passed += rival.shared.length()
    if passed * groups >= total * bounds.size { bounds.push(index + 1) }
  }

  bounds
}

// The time in which the diary may differ from a rehearsal's.
data Changes { rest: Int, span: Span? = none }

fn Changes.add(edit self, attempt: Attempt) {
  if attempt.swap is not none { @span = attempt.span.joined_with(@span else attempt.span) }
}

fn Changes.affect(self, attempt: Attempt) -> Bool {
  @span is some(span) and span.shared_with(attempt.span).length() + @rest >= 0
}

// Makes at least one of the attempts, and returns how many. It stops at a rehearsal that's of no
// use.
fn Newcomer.make_attempts(
  self,
  edit diary: Diary,
  rivals: [Rival],
  edit wanted: Int,
  edit swapped: List<Span>,
) -> Int {
  // A swap over a long time would spoil the rehearsals of many short ones, so those wait for it.
  far_shorter = rivals.find_where(rival => 32 * rival.shared.length() < rivals[0].shared.length())
  bounds = group_bounds(rivals[..(far_shorter else rivals.size)])
  rehearsals = parallel.filled_by(
    bounds.size - 1,
    group => @rehearse(diary, rivals[bounds[group]..bounds[group + 1]], wanted),
  )
  var done = 0, so_far = Changes { rest: diary.longest_rest() }
  for group, rehearsal in rehearsals {
    if done != bounds[group] or rehearsal.all(attempt => so_far.affect(attempt)) { break }
    var unforeseen = copy so_far
    for rehearsed in rehearsal {
      if wanted <= 0 { break }
      attempt = if unforeseen.affect(rehearsed) { @attempt(diary, rivals[done]) } else { rehearsed }
      if attempt != rehearsed {
        unforeseen.add(attempt)
        unforeseen.add(rehearsed)
      }

      so_far.add(attempt)
      if attempt.swap is not none { swapped.push(attempt.span) }
      wanted -= attempt.apply(edit diary)
      done += 1
    }
  }

  done
}

// Goes through the rivals in order, until the newcomer has gained `shortfall` ticks of light.
// Returns the span of each swap.
pub fn Newcomer.make_room(self, edit diary: Diary, rivals: [Rival], shortfall: Int) -> List<Span> {
  var done = 0, wanted = shortfall, swapped = List<Span>()
  while done < rivals.size and wanted > 0 {
    done += @make_attempts(edit diary, rivals[done..], edit wanted, edit swapped)
  }

  swapped
}
