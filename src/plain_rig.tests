// Runs and writes a show one frame at a time. The fast rig has to give the same bytes and cues.
import crc
import leb128
import ./aiming { aim_along }
import ./darkness { Darkness }
import ./diary { Stint }
import ./frames { Header, History, Setting, Surprise }
import ./head { Head, Order }
import ./poses { Pose, follow }
import ./show { Lamp, Show, Span }
import ./cues { Cue }

const small = 7
const code_closed: u8 = 0xF0
const code_open: u8 = 0xF1
const code_skip: u8 = 0xF2
const longest_short_skip = 13

pub type PlainWriter { out: List<u8>, lamps: List<History>, skipped: u64 = 0 }

pub fn PlainWriter.new(header: Header) -> PlainWriter {
  PlainWriter { out: header.encoded(), lamps: List.filled(header.lamps.size, History()) }
}

fn PlainWriter.end_skip(edit self) {
  if @skipped > longest_short_skip {
    @out.push(code_skip)
    leb128.put(edit @out, @skipped)
  } else if @skipped > 0 {
    @out.push(code_skip + u8(@skipped))
  }

  @skipped = 0
}

fn PlainWriter.put(edit self, surprise: Surprise, was_open: Bool) {
  is_small = surprise.is_open == was_open
    and -small <= surprise.pan <= small
    and -small <= surprise.tilt <= small
  if is_small and surprise.pan == 0 and surprise.tilt == 0 {
    @skipped += 1
    return
  }

  @end_skip()
  if is_small {
    @out.push(u8((surprise.pan + small) * 16 + surprise.tilt + small))
  } else {
    @out.push(if surprise.is_open { code_open } else { code_closed })
    leb128.put_zigzag(edit @out, surprise.pan)
    leb128.put_zigzag(edit @out, surprise.tilt)
  }
}

// Adds a frame, which has a setting for each lamp.
pub fn PlainWriter.add(edit self, frame: [Setting]) {
  for lamp, setting in frame {
    history = @lamps.get(lamp) else panic("the header names every lamp")
    @lamps[lamp] = history.after(setting)
    @put(history.surprise(setting), history.latest.is_open)
  }
}

pub fn PlainWriter.finish(take self) -> List<u8> {
  @end_skip()
  @out.put_le32(crc.crc32(0, @out))
  @out
}

// A lamp, and how far it has got through its stints.
type Operator { head: Head, stints: [Stint], done: Size = 0, cue: Size? = none }

// A lamp starts where it's first needed, or else in the middle of its range.
fn Operator.new(lamp: Lamp, darkness: Darkness, stints: [Stint]) -> Operator {
  from lamp, darkness, stints

  middle = Pose {
    pan: (lamp.pan.low + lamp.pan.high) / 2,
    tilt: (lamp.tilt.low + lamp.tilt.high) / 2,
  }

  Operator { head: Head(lamp, darkness, stints.first()?.first.pose() else middle), stints }
}

// An unlit lamp makes for its next stint at once, and waits there.
fn Operator.order(edit self, show: Show, tick: Int) -> Order {
  while @stints.get(@done) is some(stint) and stint.span().last < tick { @done += 1 }
  stint = @stints.get(@done) else return Order { goal: @head.pose, subject: none }
  if tick < stint.span().first { return Order { goal: stint.first.pose(), subject: none } }

  route = show.routes[stint.route]
  aim = aim_along(@head.lamp, route, tick)
  Order { goal: follow(@head.lamp, @head.pose, aim), subject: stint.route }
}

fn Operator.record(edit self, lamp: Size, tick: Int, edit cues: List<Cue>) {
  route = @head.subject else {
    @cue = none
    return
  }

  if @cue is some(current) {
    cues[current].span.last = tick
  } else {
    @cue = cues.size
    cues.push(Cue { lamp, route, span: Span { first: tick, last: tick } })
  }
}

pub fn perform_by_frame(
  show: Show,
  darkness: [Darkness],
  by_lamp: [List<Stint>],
) -> (List<u8>, List<Cue>) {
  var operators = List.filled_by(show.lamps.size, lamp => {
    Operator(show.lamps[lamp], darkness[lamp], by_lamp[lamp])
  })

  // The show begins and ends with a frame in which every shutter is closed.
  (first, last) = (show.span().first - 1, show.span().last + 1)
  var writer =
    PlainWriter(Header { rate: show.rate, first, last, lamps: show.lamps.map(lamp => lamp.name) })
  var frame = List<Setting>(), cues = List<Cue>()
  for tick in first..=last {
    frame.clear()
    for lamp, edit operator in operators {
      order = operator.order(show, tick)
      operator.head.step(order)
      operator.record(lamp, tick, edit cues)
      pose = operator.head.pose
      frame.push(Setting {
        pan: pose.pan,
        tilt: pose.tilt,
        is_open: operator.head.subject is not none,
      })
    }

    writer.add(frame)
  }

  (writer.finish(), cues)
}
