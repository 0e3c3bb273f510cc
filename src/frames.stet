// The control frames file. A frame has a setting for each lamp, and the file has them all in order,
// a frame at a time. Each is stored as its difference from a prediction: that the shutter stays as
// it is, and each motor turns by as much as it did in the frame before. All start closed and at 0.
//
//   "SPOT", 1       the format and its version
//   byte            frames in a second
//   signed          the first frame's tick, in frames since midnight
//   number          how many frames
//   number          how many lamps, and then each one's name, as a number and that many bytes
//   codes           see below
//   4 bytes         the CRC-32 of all the above, lowest byte first
//
//   00 to EE        pan is off by the high half minus 7, and tilt by the low half minus 7
//   F0, F1          the shutter is closed or open, and two signed numbers say what pan and tilt are off by
//   F2              a number follows, of settings that are as predicted
//   F3 to FF        1 to 13 settings are as predicted
//
// A number is in LEB128, and a signed one is zigzag coded first.
part proofs/frames

import crc
import cursor { Cursor }
import leb128
import ./clock { Rate, max_hours }
import ./coding { Code, are_tracks_for, code_at, code_in, codes_of, encoded, file_of, header_bytes }
import ./coding { history_before, name_bytes, predicted_run, sealed, signed_bytes, skip_bytes }
import ./show { Angle }

// The reader takes outside bytes, so every index and sum in this file has to be proved safe.
must only panic explicitly

pub const magic = "SPOT\u{1}"
pub const small = 7
pub const code_closed: u8 = 0xF0
pub const code_open: u8 = 0xF1
pub const code_skip: u8 = 0xF2
pub const longest_short_skip = 13

// A show has a closed frame on each side of it.
const last_tick = max_hours * 3600 * 100 + 1
pub type Tick = Int where -1 <= it <= last_tick

pub data Setting { pan: Angle, tilt: Angle, is_open: Bool }

pub data Header { rate: Rate, first: Tick, last: Tick, lamps: List<Text> } where first <= last

pub fn Header.frames(self) -> Int { @last - @first + 1 }

// A lamp's last two settings.
pub data History { latest: Setting, before: Setting }

const at_rest = Setting { pan: 0, tilt: 0, is_open: false }

pub fn History.new() -> History { History { latest: at_rest, before: at_rest } }

pub fn History.after(self, setting: Setting) -> History {
  History { latest: setting, before: @latest }
}

pub data Surprise { pan: Int, tilt: Int, is_open: Bool }

pub fn History.surprise(self, setting: Setting) -> Surprise {
  claim @setting(result) == setting

  Surprise {
    pan: setting.pan - (2 * @latest.pan - @before.pan),
    tilt: setting.tilt - (2 * @latest.tilt - @before.tilt),
    is_open: setting.is_open,
  }
}

// Returns none if an angle would be out of range.
fn History.setting(self, surprise: Surprise) -> Setting? {
  pan = try surprise.pan.checked_add(2 * @latest.pan - @before.pan)
  tilt = try surprise.tilt.checked_add(2 * @latest.tilt - @before.tilt)
  Setting { pan: try Angle.of(pan), tilt: try Angle.of(tilt), is_open: surprise.is_open }
}

pub fn Header.encoded(self) -> List<u8> {
  claim result == header_bytes(self)

  var out = copy magic.bytes
  out.push(u8(@rate))
  leb128.put_zigzag(edit out, @first)
  leb128.put(edit out, u64(@frames()))
  leb128.put(edit out, u64(@lamps.size))
  spec start = out
  for done, name in @lamps {
    invariant out == start + @lamps[..done].flat_map(name_bytes)

    cursor.put_length_prefixed(edit out, name)
  }

  out
}

pub table Damage | message: LogLine {
  not_frames     | "this isn't a frames file, or it's from another version"
  bad_checksum   | "the checksum is wrong, so the file is damaged or incomplete"
  malformed      | "the file doesn't follow the format"
}

pub type Reader { pub readonly header: Header, codes: [u8] }

// Reads what follows the magic bytes.
fn read_header(edit input: Cursor) -> Header {
  claim every header: Header {
    if (old input.rest).starts_with(fields_of(header)) {
      succeeds and result == header and old input.rest == fields_of(header) + input.rest
    }
  }

  rate = Rate.of(input.u8()) else fail Damage.malformed
  first = Tick.of(read_signed(edit input)) else fail Damage.malformed
  count = read_number(edit input)
  if count == 0 or count > u64(last_tick - first + 1) { fail Damage.malformed }
  Header { rate, first, last: first + Int(count) - 1, lamps: read_names(edit input) }
}

inline fn read_number(edit input: Cursor) -> u64 {
  claim every n: u64 {
    if (old input.rest).starts_with(leb128.encoding(Int(n))) {
      succeeds and result == n and old input.rest == leb128.encoding(Int(n)) + input.rest
    }
  }

  input.varint()
}

inline fn read_signed(edit input: Cursor) -> Int {
  claim every n: Int {
    if (old input.rest).starts_with(signed_bytes(n)) {
      succeeds and result == n and old input.rest == signed_bytes(n) + input.rest
    }
  }

  leb128.from_zigzag(read_number(edit input))
}

fn read_name(edit input: Cursor) -> Text {
  claim every name: Text {
    if (old input.rest).starts_with(name_bytes(name)) {
      succeeds and result == name and old input.rest == name_bytes(name) + input.rest
    }
  }

  input.length_prefixed().utf8() else fail Damage.malformed
}

fn read_names(edit input: Cursor) -> List<Text> {
  claim every names: List<Text> {
    if (old input.rest).starts_with(names_bytes(names)) {
      succeeds and result == names and old input.rest == names_bytes(names) + input.rest
    }
  }

  count = input.varint_size()
  var found = List<Text>()
  for i in 0..count {
    invariant every names: List<Text> {
      if (old input.rest).starts_with(names_bytes(names)) {
        count == names.size
          and found == names[..i]
          and old input.rest
            == leb128.encoding(count) + names[..i].flat_map(name_bytes) + input.rest
      }
    }

    found.push(read_name(edit input))
  }

  found
}

pub fn Reader.new(file: [u8]) -> Reader fails Damage {
  claim if succeeds { file.size >= 4 and file == sealed(file[..file.size - 4]) }
  claim every header: Header, codes: List<u8> {
    if file == sealed(header_bytes(header) + codes) {
      succeeds and result.header == header and result.codes == codes
    }
  }

  if not file.starts_with(magic) { fail Damage.not_frames }
  end = file.size - 4
  if end < magic.size or file.le32(end) != crc.crc32(0, file[..end]) { fail Damage.bad_checksum }
  var input = cursor.new(file[magic.size..end])
  header = read_header(edit input) catch _ { fail Damage.malformed }
  Reader { header, codes: input.rest }
}

// Reads the code for the next setting. `skipped` counts those that an earlier code still covers.
fn read_surprise(
  edit input: Cursor,
  edit skipped: u64,
  was_open: Bool,
  left: ProofOnly<List<Code>>,
) -> Surprise {
  claim if is_reading(old input.rest, old skipped, left)
      and left.size > 0
      and left[0].was_open == was_open {
    succeeds and result == left[0].surprise and is_reading(input.rest, skipped, left[1..])
  }

  if skipped == 0 {
    code = input.u8()
    if code == code_closed or code == code_open {
      pan = read_signed(edit input)
      return Surprise { pan, tilt: read_signed(edit input), is_open: code == code_open }
    }

    if code < code_closed {
      (pan, tilt) = (Int(code) / 16 - small, Int(code) % 16 - small)
      if tilt > small { fail Damage.malformed }
      return Surprise { pan, tilt, is_open: was_open }
    }

    skipped = if code == code_skip { read_number(edit input) } else { u64(code - code_skip) }
    if skipped == 0 { fail Damage.malformed }
  }

  skipped -= 1
  Surprise { pan: 0, tilt: 0, is_open: was_open }
}

// How far a file's codes have been read.
type Playback { input: Cursor, skipped: u64 = 0, lamps: List<History> }

// Reads the next frame into the lamps' histories. The tracks are what the file may have been
// written from, which only matters to the claim.
fn Playback.read_frame(edit self, written: ProofOnly<Written>, frame: Int) fails Damage {
  claim if (old self).is_at(written, frame) and frame < written.header.frames() {
    succeeds and @is_at(written, frame + 1)
  }

  spec is_sound = @is_at(written, frame) and frame < written.header.frames()
  spec codes = codes_of(written.tracks, written.header.frames())
  spec start = frame * @lamps.size
  for lamp in 0..@lamps.size {
    invariant if is_sound {
      0 <= start
        and start + lamp <= codes.size
        and is_reading(@input.rest, @skipped, codes[start + lamp..])
        and every i, history in @lamps {
          history == history_before(written.tracks[i], if i < lamp { frame + 1 } else { frame })
        }
    }

    history = @lamps[lamp]
    surprise = read_surprise(
      edit @input,
      edit @skipped,
      history.latest.is_open,
      proof_only(if is_sound { codes[start + lamp..] } else { [] }),
    ) catch _ {
      fail Damage.malformed
    }

    @lamps[lamp] = history.after(history.setting(surprise) else fail Damage.malformed)
  }
}

// Plays the file, and returns the frames that it passed on. `written` never reaches the code, so
// the claims hold for whatever the file was written from.
fn Reader.play_back<E>(
  self,
  written: ProofOnly<Written>,
  visit: fn(Int, [Setting]) fails E,
) -> ProofOnly<List<List<Setting>>> fails E | Damage {
  claim if @holds(written) { never fails Damage }
  claim if @holds(written) and succeeds { written.has_frames(result, written.header.frames()) }

  var playback = Playback {
    input: cursor.new(@codes),
    lamps: List.filled(@header.lamps.size, History()),
  }

  spec var played = List<List<Setting>>()
  for done in 0..@header.frames() {
    invariant if @holds(written) {
      playback.is_at(written, done) and written.has_frames(played, done)
    }

    playback.read_frame(written, done)
    frame = playback.lamps.map(history => history.latest)
    spec played = played + [frame]
    visit(@header.first + done, frame)
  }

  if playback.skipped > 0 or not playback.input.is_at_end() { fail Damage.malformed }
  proof_only(played)
}

// Visits each frame in order, with its tick.
pub fn Reader.play<E>(self, visit: fn(Int, [Setting]) fails E) fails E | Damage {
  _ = @play_back(proof_only(Written { header: @header, tracks: [] }), visit)
}

// Gives a file's frames as they're asked for. It only goes forward.
pub type Reel { header: read Header, playback: Playback, tick: Int }

pub fn Reel.new(reader: Reader) -> Reel {
  header = reader.header
  lamps = List.filled(header.lamps.size, History())
  Reel {
    header,
    playback: Playback { input: cursor.new(reader.codes), lamps },
    tick: header.first - 1,
  }
}

pub fn Reel.wind_to(edit self, tick: Int) -> List<Setting> fails Damage {
  require @tick <= tick, @header.first <= tick <= @header.last

  while @tick < tick {
    @playback.read_frame(proof_only(Written { header: @header, tracks: [] }), 0)
    @tick += 1
  }

  @playback.lamps.map(history => history.latest)
}
