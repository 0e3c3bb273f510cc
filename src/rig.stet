// Runs the walkers, motors and shutters together, a frame at a time, and records what happened. All
// that the program writes comes from this record, and not from the plan.
import ./darkness { Darkness }
import ./diary { Diary, Stint }
import ./frames { Header, Setting, Writer }
import ./gaps { gaps }
import ./head { Head, Order }
import ./poses { Pose, aim_at, follow }
import ./show { Lamp, Show, Span }

// The frames in which a lamp's shutter was open on a route.
pub data Spell { lamp: Size, route: Size, span: Span }

pub data Performance {
  frames: List<u8>,        // The control frames file.
  spells: List<Spell>,     // In order of their starts.
  gaps: List<List<Span>>,  // For each route.
}

// A lamp, and how far it has got through its stints.
type Operator { head: Head, stints: [Stint], done: Size = 0, spell: Size? = none }

// A lamp starts where it's first needed, or else in the middle of its range.
fn Operator.new(lamp: Lamp, darkness: Darkness, stints: [Stint]) -> Operator {
  from stints

  middle = Pose {
    pan: (lamp.pan.low + lamp.pan.high) / 2,
    tilt: (lamp.tilt.low + lamp.tilt.high) / 2,
  }

  Operator { head: Head(lamp, darkness, stints.first()?.first else middle), stints }
}

// An unlit lamp makes for its next stint at once, and waits there.
fn Operator.order(edit self, show: Show, tick: Int) -> Order {
  while @stints.get(@done) is some(stint) and stint.span.last < tick { @done += 1 }
  stint = @stints.get(@done) else return Order { goal: @head.pose, subject: none }
  if tick < stint.span.first { return Order { goal: stint.first, subject: none } }

  route = show.routes[stint.route]
  aim = aim_at(@head.lamp, route.position(tick), route.height)
  Order { goal: follow(@head.lamp, @head.pose, aim), subject: stint.route }
}

fn Operator.record(edit self, lamp: Size, tick: Int, edit spells: List<Spell>) {
  route = @head.subject else {
    @spell = none
    return
  }

  if @spell is some(current) {
    spells[current].span.last = tick
  } else {
    @spell = spells.size
    spells.push(Spell { lamp, route, span: Span { first: tick, last: tick } })
  }
}

fn gaps_by_route(show: Show, spells: [Spell]) -> List<List<Span>> {
  var lit = List.filled(show.routes.size, List<Span>())
  for spell in spells {
    if spell.span.length() > 0 { lit[spell.route].push(spell.span) }
  }

  List.filled_by(show.routes.size, route => gaps(show.routes[route].span(), lit[route]))
}

// `darkness` has an item for each lamp.
pub fn perform(show: Show, darkness: [Darkness], diary: Diary) -> Performance {
  var operators = List.filled_by(show.lamps.size, lamp => {
    Operator(show.lamps[lamp], darkness[lamp], diary.by_lamp[lamp])
  })

  // The show begins and ends with a frame in which every shutter is closed.
  (first, last) = (show.span().first - 1, show.span().last + 1)
  var writer =
    Writer(Header { rate: show.rate, first, last, lamps: show.lamps.map(lamp => lamp.name) })
  var frame = List<Setting>(), spells = List<Spell>()
  for tick in first..=last {
    frame.clear()
    for lamp, edit operator in operators {
      order = operator.order(show, tick)
      operator.head.step(order)
      operator.record(lamp, tick, edit spells)
      pose = operator.head.pose
      frame.push(Setting {
        pan: pose.pan,
        tilt: pose.tilt,
        is_open: operator.head.subject is not none,
      })
    }

    writer.add(frame)
  }

  Performance { frames: writer.finish(), gaps: gaps_by_route(show, spells), spells }
}
