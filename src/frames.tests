import ./pages { Page, Writer }
import ./plain_rig { PlainWriter }

// Writes pages of 100 frames, and expects the bytes that the plain writer gives.
fn encode(lamps: List<Text>, frames: [List<Setting>]) -> List<u8> {
  header = Header { rate: 25, first: -1, last: frames.size - 2, lamps }
  var writer = Writer(header), plain = PlainWriter(header), file = List<u8>()
  var histories = List.filled(lamps.size, History())
  for part in frames.chunks(100) {
    var page = Page(histories, part.size)
    for index, frame in part {
      plain.add(frame)
      for lamp, setting in frame { page.set(lamp, index, setting) }
    }

    histories = page.lamps
    writer.add(page.pack(), bytes => file.extend(bytes))
  }

  _ = writer.finish(bytes => file.extend(bytes))
  expect file == plain.finish()
  file
}

fn decode(file: [u8]) -> List<List<Setting>> {
  var frames = List<List<Setting>>()
  Reader(file).play((_, frame) => frames.push(copy frame))
  frames
}

fn with_checksum(body: [u8]) -> List<u8> { concat([body, crc.crc32(0, body).le_bytes()]) }

fn sample() -> List<List<Setting>> {
  settings = [(100, 0, false), (100, 0, true), (102, -1, true), (104, -2, true), (106, -3, true)]
  settings.map(((pan, tilt, is_open)) => [Setting { pan, tilt, is_open }])
}

const sample_header: List<u8> = ['S', 'P', 'O', 'T', 1, 25, 1, 5, 1, 1, 'A']

test "the format, worked by hand" {
  file = with_checksum(sample_header + [0xF0, 200, 1, 0, 0xF1, 199, 1, 0, 0x96, 0xF4])
  expect encode(["A"], sample()) == file and decode(file) == sample()
  expect Reader(file).header == Header { rate: 25, first: -1, last: 3, lamps: ["A"] }
}

type Nudge = Int where -9 <= it <= 9
type Move = jump(Setting) | nudge(Nudge, Nudge) | wait(u8)

test "frames read back as they were written" (moves: List<(Bool, Move)>) {
  var frame: List<Setting> = [at_rest, at_rest]
  var frames: List<List<Setting>> = [frame]
  for (is_second, move) in moves {
    edit setting = frame[Int(is_second)]
    match move {
      :jump(to) => setting = to
      :nudge(pan, tilt) => {
        setting.pan = Angle.of(setting.pan + pan) else setting.pan
        setting.tilt = Angle.of(setting.tilt + tilt) else setting.tilt
      }
      :wait(count) => frames.grow_by(count, frame)
    }

    frames.push(frame)
  }

  expect decode(encode(["A", "B"], frames)) == frames
}

test "a reel gives the frames that are asked for, and can stay or skip" {
  file = encode(["A"], sample())
  reader = Reader(file)
  var reel = Reel(reader)
  for tick in [-1, -1, 0, 3, 3] { expect reel.wind_to(tick) == sample()[tick + 1] }
}

test "a file that's cut short or has a flipped bit is refused" {
  file = encode(["A"], sample())
  for at in 0..file.size {
    expect decode(file[..at]) fails :not_frames | :bad_checksum
    for bit in 0..8 {
      var damaged = copy file
      damaged[at] ^= u8(1) << bit
      expect decode(damaged) fails :not_frames | :bad_checksum
    }
  }
}

test "codes that are too few, too many, unused or out of range are refused" {
  cases: List<List<u8>> = [
    [0xF6],
    [0xF8],
    [0xF7, 0x77],
    [0x7F, 0xF6],
    [0xF2, 0, 0xF7],
    [0xF0, 0xFF, 0xFF, 3, 0, 0xF6],
  ]
  for codes in cases {
    expect decode(with_checksum(sample_header + codes)) fails :malformed
  }

  expect decode(with_checksum(sample_header + [0xF7])).size == 5
}
