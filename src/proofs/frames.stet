// Shows that reading a frames file undoes writing it, and that a changed byte is noticed.
part of frames

// What a file may have been written from.
pub spec data Written { header: Header, tracks: List<List<Setting>> }

pub spec fn Written.is_whole(self) -> Bool {
  are_tracks_for(@header, @tracks) and @header.frames() * @tracks.size <= Int.max_value()
}

// Whether these are its first `count` frames.
pub spec fn Written.has_frames(self, frames: [List<Setting>], count: Int) -> Bool {
  frames.size == count and every index, frame in frames {
    frame.size == @tracks.size
      and every lamp, track in @tracks { track.get(index + 2) == frame[lamp] }
  }
}

// A file that was written from any frames is accepted, and gives just those frames.
pub fn reads_back(file: [u8], written: ProofOnly<Written>) -> ProofOnly<List<List<Setting>>>
    fails Damage {
  claim if written.is_whole() and file == file_of(written.header, written.tracks) {
    succeeds and written.has_frames(result, written.header.frames())
  }

  Reader(file).play_back(written, (_, _) => {})
}

// A file with any one byte changed is refused.
pub fn refuses_a_change(file: [u8], damaged: [u8], at: Size) -> Bool {
  require at < file.size, damaged.size == file.size, damaged[at] != file[at]
  proved require damaged == file.with_item_at(at, damaged[at])
  claim result

  _ = Reader(file) catch _ { return true }
  _ = Reader(damaged) catch _ { return true }
  proof a_change_breaks_the_seal(file, at, damaged[at])
  false
}

spec fn Reader.holds(self, written: Written) -> Bool {
  written.is_whole()
    and @header == written.header
    and @codes == encoded(codes_of(written.tracks, written.header.frames()))
}

spec fn names_bytes(names: [Text]) -> [u8] {
  leb128.encoding(names.size) + names.flat_map(name_bytes)
}

spec fn fields_of(header: Header) -> [u8] {
  [u8(header.rate)]
    + signed_bytes(header.first)
    + leb128.encoding(header.frames())
    + names_bytes(header.lamps)
}

proof fn a_change_breaks_the_seal(file: [u8], at: Int, byte: u8) {
  require 0 <= at < file.size,
    byte != file[at],
    file.size >= 4,
    file == sealed(file[..file.size - 4])

  spec damaged = file.with_item_at(at, byte)
  claim damaged != sealed(damaged[..file.size - 4])

  end = file.size - 4
  if at < end { crc.crc32_shows_change(0, file[..end], at, byte) }
}

// Whether the skip that's under way and the bytes that are left stand for these codes.
spec fn is_reading(rest: [u8], skipped: u64, codes: [Code]) -> Bool {
  skipped <= codes.size <= Int.max_value()
    and (every at in 0..Int(skipped) { codes[at].is_predicted() })
    and rest == encoded(codes[Int(skipped)..])
}

spec fn Playback.is_at(self, written: Written, frame: Int) -> Bool {
  codes = codes_of(written.tracks, written.header.frames())
  written.is_whole()
    and 0 <= frame <= written.header.frames()
    and @lamps.size == written.tracks.size
    and 0 <= frame * @lamps.size <= codes.size
    and is_reading(@input.rest, @skipped, codes[frame * @lamps.size..])
    and every lamp, history in @lamps { history == history_before(written.tracks[lamp], frame) }
}
