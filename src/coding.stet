// Says, for proofs, which bytes stand for some frames. src/frames.stet describes the format.
//
// A lamp's track is its settings in order, after the two that the first is predicted from.
import crc
import leb128
import ./frames { Header, History, Setting, Surprise }
import ./frames { code_closed, code_open, code_skip, longest_short_skip, magic, small }

// What the file has to say about one setting.
pub data Code { surprise: Surprise, was_open: Bool }

pub spec fn Code.is_small(self) -> Bool {
  @surprise.is_open == @was_open and @surprise.pan.abs() <= small and @surprise.tilt.abs() <= small
}

pub spec fn Code.is_predicted(self) -> Bool {
  @is_small() and @surprise.pan == 0 and @surprise.tilt == 0
}

// The byte that a page keeps for it.
pub spec fn Code.byte(self) -> u8 {
  if @is_small() { u8((@surprise.pan + small) * 16 + @surprise.tilt + small) } else { code_closed }
}

// A track with no frames yet.
pub spec fn track_of(history: History) -> [Setting] { [history.before, history.latest] }

pub spec fn history_before(track: [Setting], frame: Int) -> History {
  require 0 <= frame <= track.size - 2

  History { latest: track[frame + 1], before: track[frame] }
}

// A frame that the track hasn't got to counts as predicted.
pub spec fn code_in(track: [Setting], frame: Int) -> Code {
  if 0 <= frame < track.size - 2 {
    history = history_before(track, frame)
    Code { surprise: history.surprise(track[frame + 2]), was_open: history.latest.is_open }
  } else {
    Code { surprise: Surprise { pan: 0, tilt: 0, is_open: false }, was_open: false }
  }
}

// The codes go a frame at a time, with one for each lamp.
pub spec fn code_at(tracks: [List<Setting>], at: Int) -> Code {
  if at < 0 or tracks.size == 0 { return code_in([], 0) }
  code_in(tracks[at % tracks.size], at / tracks.size)
}

pub spec fn codes_of(tracks: [List<Setting>], frames: Int) -> [Code] {
  opaque

  require frames >= 0
  claim result.size == frames * tracks.size
    and every at, code in result { code == code_at(tracks, at) }

  range_list(0, frames * tracks.size).map(at => code_at(tracks, at))
}

pub spec fn signed_bytes(n: Int) -> [u8] {
  leb128.encoding(if n < 0 { -2 * n - 1 } else { 2 * n })
}

// The bytes of a code that isn't predicted.
pub spec fn Code.bytes(self) -> [u8] {
  if @is_small() { return [@byte()] }
  [if @surprise.is_open { code_open } else { code_closed }]
    + signed_bytes(@surprise.pan)
    + signed_bytes(@surprise.tilt)
}

pub spec fn skip_bytes(count: Int) -> [u8] {
  if count > longest_short_skip { return [code_skip] + leb128.encoding(count) }
  if count > 0 { [u8(code_skip + count)] } else { [] }
}

// How many codes at the start are predicted.
pub spec fn predicted_run(codes: [Code]) -> Int {
  claim 0 <= result <= codes.size and every at in 0..result { codes[at].is_predicted() }
  claim result == codes.size or not codes[result].is_predicted()

  if codes.size > 0 and codes[0].is_predicted() { 1 + predicted_run(codes[1..]) } else { 0 }
}

pub spec fn encoded(codes: [Code]) -> [u8] {
  opaque

  decreases codes.size

  if codes.size == 0 { return [] }
  run = predicted_run(codes)
  if run > 0 {
    skip_bytes(run) + encoded(codes[run..])
  } else {
    codes[0].bytes() + encoded(codes[1..])
  }
}

// Whether the codes from `done` up to `at` are predicted, and no skip could start before them.
pub spec fn is_skip(codes: [Code], from: Int, done: Int, at: Int) -> Bool {
  0 <= from <= done <= at <= codes.size
    and (done == from or not codes[done - 1].is_predicted())
    and every i in done..at { codes[i].is_predicted() }
}

// Codes can be cut anywhere but in the middle of a skip.
pub proof fn encodings_join(first: [Code], second: [Code]) {
  require first.size == 0
    or second.size == 0
    or not first[first.size - 1].is_predicted()
    or not second[0].is_predicted()
  claim encoded(first + second) == encoded(first) + encoded(second)
  decreases first.size

  if first.size > 0 and second.size > 0 {
    // Both sides start with the same skip, or the same code.
    prove predicted_run(first + second) == predicted_run(first)
    encodings_join(first[max(predicted_run(first), 1)..], second)
  }
}

pub proof fn a_skip_follows(codes: [Code], from: Int, done: Int, at: Int) {
  require is_skip(codes, from, done, at)
  claim encoded(codes[from..at]) == encoded(codes[from..done]) + skip_bytes(at - done)

  encodings_join(codes[from..done], codes[done..at])
}

pub proof fn a_code_follows(codes: [Code], from: Int, done: Int, at: Int) {
  require is_skip(codes, from, done, at), at < codes.size, not codes[at].is_predicted()
  claim encoded(codes[from..at + 1])
    == encoded(codes[from..done]) + skip_bytes(at - done) + codes[at].bytes()

  a_skip_follows(codes, from, done, at)
  encodings_join(codes[from..at], [codes[at]])
}

pub spec fn name_bytes(name: Text) -> [u8] { leb128.encoding(name.size) + name.bytes }

pub spec fn header_bytes(header: Header) -> [u8] {
  opaque

  magic.bytes
    + [u8(header.rate)]
    + signed_bytes(header.first)
    + leb128.encoding(header.frames())
    + leb128.encoding(header.lamps.size)
    + header.lamps.flat_map(name_bytes)
}

pub spec fn sealed(body: [u8]) -> [u8] { body + crc.crc32_of(0, body).le_bytes()[..] }

// Whether there's a whole track for each lamp, which starts from rest.
pub spec fn are_tracks_for(header: Header, tracks: [List<Setting>]) -> Bool {
  tracks.size == header.lamps.size and every track in tracks {
    track.size == header.frames() + 2 and history_before(track, 0) == History()
  }
}

pub spec fn file_of(header: Header, tracks: [List<Setting>]) -> [u8] {
  sealed(header_bytes(header) + encoded(codes_of(tracks, header.frames())))
}
