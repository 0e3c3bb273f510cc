// The control frames file. A frame has a setting for each lamp, and the file has them all in order,
// a frame at a time. Each is stored as its difference from a prediction: that the shutter stays as
// it is, and each motor turns by as much as it did in the frame before. All start closed and at 0.
//
//   "SPOT", 1       the format and its version
//   byte            frames in a second
//   signed          the first frame's tick, in frames since midnight
//   number          how many frames
//   number          how many lamps, and then each one's name, as a number and that many bytes
//   codes           see below
//   4 bytes         the CRC-32 of all the above, lowest byte first
//
//   00 to EE        pan is off by the high half minus 7, and tilt by the low half minus 7
//   F0, F1          the shutter is closed or open, and two signed numbers say what pan and tilt are off by
//   F2              a number follows, of settings that are as predicted
//   F3 to FF        1 to 13 settings are as predicted
//
// A number is in LEB128, and a signed one is zigzag coded first.
import crc
import cursor { Cursor }
import leb128
import ./clock { Rate, max_hours }
import ./coding { header_bytes, name_bytes }
import ./show { Angle }

// The reader takes outside bytes, so every index and sum in this file has to be proved safe.
must only panic explicitly

pub const magic = "SPOT\u{1}"
pub const small = 7
pub const code_closed: u8 = 0xF0
pub const code_open: u8 = 0xF1
pub const code_skip: u8 = 0xF2
pub const longest_short_skip = 13

// A show has a closed frame on each side of it.
const last_tick = max_hours * 3600 * 100 + 1
pub type Tick = Int where -1 <= it <= last_tick

pub data Setting { pan: Angle, tilt: Angle, is_open: Bool }

pub data Header { rate: Rate, first: Tick, last: Tick, lamps: List<Text> } where first <= last

pub fn Header.frames(self) -> Int { @last - @first + 1 }

// A lamp's last two settings.
pub data History { latest: Setting, before: Setting }

const at_rest = Setting { pan: 0, tilt: 0, is_open: false }

pub fn History.new() -> History { History { latest: at_rest, before: at_rest } }

pub fn History.after(self, setting: Setting) -> History {
  History { latest: setting, before: @latest }
}

pub data Surprise { pan: Int, tilt: Int, is_open: Bool }

pub fn History.surprise(self, setting: Setting) -> Surprise {
  claim @setting(result) == setting

  Surprise {
    pan: setting.pan - (2 * @latest.pan - @before.pan),
    tilt: setting.tilt - (2 * @latest.tilt - @before.tilt),
    is_open: setting.is_open,
  }
}

// Returns none if an angle would be out of range.
fn History.setting(self, surprise: Surprise) -> Setting? {
  pan = try surprise.pan.checked_add(2 * @latest.pan - @before.pan)
  tilt = try surprise.tilt.checked_add(2 * @latest.tilt - @before.tilt)
  Setting { pan: try Angle.of(pan), tilt: try Angle.of(tilt), is_open: surprise.is_open }
}

pub fn Header.encoded(self) -> List<u8> {
  claim result == header_bytes(self)

  var out = copy magic.bytes
  out.push(u8(@rate))
  leb128.put_zigzag(edit out, @first)
  leb128.put(edit out, u64(@frames()))
  leb128.put(edit out, u64(@lamps.size))
  spec start = out
  for done, name in @lamps {
    invariant out == start + @lamps[..done].flat_map(name_bytes)

    cursor.put_length_prefixed(edit out, name)
  }

  out
}

pub table Damage | message: LogLine {
  not_frames     | "this isn't a frames file, or it's from another version"
  bad_checksum   | "the checksum is wrong, so the file is damaged or incomplete"
  malformed      | "the file doesn't follow the format"
}

pub type Reader { pub readonly header: Header, codes: [u8] }

fn read_header(edit input: Cursor) -> Header {
  rate = Rate.of(input.u8()) else fail Damage.malformed
  first = Tick.of(input.zigzag_varint()) else fail Damage.malformed
  count = input.varint()
  if count == 0 or count > u64(last_tick - first + 1) { fail Damage.malformed }
  var lamps = List<Text>()
  for _ in 0..input.varint_size() {
    lamps.push(input.length_prefixed().utf8() else fail Damage.malformed)
  }

  Header { rate, first, last: first + Int(count) - 1, lamps }
}

pub fn Reader.new(file: [u8]) -> Reader fails Damage {
  if not file.starts_with(magic) { fail Damage.not_frames }
  end = file.size - 4
  if end < magic.size or file.le32(end) != crc.crc32(0, file[..end]) { fail Damage.bad_checksum }
  var input = cursor.new(file[magic.size..end])
  header = read_header(edit input) catch _ { fail Damage.malformed }
  Reader { header, codes: input.rest }
}

// Reads the code for the next setting. `skipped` counts those that an earlier code still covers.
fn read_surprise(edit input: Cursor, edit skipped: u64, was_open: Bool) -> Surprise {
  if skipped == 0 {
    code = input.u8()
    if code == code_closed or code == code_open {
      pan = input.zigzag_varint()
      return Surprise { pan, tilt: input.zigzag_varint(), is_open: code == code_open }
    }

    if code < code_closed {
      (pan, tilt) = (Int(code) / 16 - small, Int(code) % 16 - small)
      if tilt > small { fail Damage.malformed }
      return Surprise { pan, tilt, is_open: was_open }
    }

    skipped = if code == code_skip { input.varint() } else { u64(code - code_skip) }
    if skipped == 0 { fail Damage.malformed }
  }

  skipped -= 1
  Surprise { pan: 0, tilt: 0, is_open: was_open }
}

// Visits each frame in order, with its tick.
pub fn Reader.play<E>(self, visit: fn(Int, [Setting]) fails E) fails E | Damage {
  var input = cursor.new(@codes), skipped = u64(0)
  var lamps = List.filled(@header.lamps.size, History()), frame = List<Setting>()
  for tick in @header.first..=@header.last {
    frame.clear()
    for edit history in lamps {
      surprise = read_surprise(edit input, edit skipped, history.latest.is_open) catch _ {
        fail Damage.malformed
      }

      history = history.after(history.setting(surprise) else fail Damage.malformed)
      frame.push(history.latest)
    }

    visit(tick, frame)
  }

  if skipped > 0 or not input.is_at_end() { fail Damage.malformed }
}
