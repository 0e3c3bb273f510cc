// Writes the frames file that src/frames.stet describes, from pages that can be filled in any
// order.
part proofs/pages

import crc
import leb128
import masks { bitmask_x32, bitmask_x64, clear_first_set_bit, first_set_bit }
import ./angles { Change, Row, batch_size, changes, each_lane }
import ./coding { Code, code_at, code_in, codes_of, encoded, header_bytes, history_before, is_skip }
import ./coding { sealed, signed_bytes, skip_bytes, track_of }
import ./coding { a_code_follows, a_skip_follows, encodings_join }
import ./frames { Header, History, Setting, Surprise }
import ./frames { code_closed, code_open, code_skip, longest_short_skip, small }
import ./show { Angle }

const as_predicted: u8 = small * 16 + small

// Some frames in a row, with a byte for each setting. It's `code_closed` for one that needs more.
pub type Page {
  pub readonly lamps: List<History>,
  pub readonly frames: Size,
  codes: List<u8>,  // Padded to a multiple of 64.
  large: List<(Size, Surprise)> = [],
  pub readonly tracks: ProofOnly<List<List<Setting>>>,  // All that each lamp has been given.
}
  claim @tracks.size == @lamps.size
    and @codes.size % 64 == 0
    and @codes.size >= @lamps.size * @frames
  claim every lamp, track in @tracks {
    2 <= track.size <= @frames + 2 and @lamps[lamp] == history_before(track, track.size - 2)
  }

  // What it keeps are the codes for just those settings.
  claim every at, code in @codes { code == code_at(@tracks, at).byte() }
  claim every item in @large { is_surprise_at(@tracks, item.0, item.1) }

// Whether it's the page `before`, with these settings added for a lamp.
pub spec fn Page.adds(self, before: Page, lamp: Int, settings: [Setting]) -> Bool {
  0 <= lamp < before.tracks.size
    and @frames == before.frames
    and @tracks == before.tracks.with_item_at(lamp, before.tracks[lamp] + settings)
}

// Whether a lamp has been given the frames before this one, and there's room for `count` more.
pub spec fn Page.is_at(self, lamp: Int, frame: Int, count: Int) -> Bool {
  0 <= lamp < @tracks.size and @tracks[lamp].size == frame + 2 and 0 <= count <= @frames - frame
}

// Each lamp's settings are then given in order.
pub fn Page.new(take lamps: List<History>, frames: Size) -> Page {
  claim result.frames == frames and result.lamps == old lamps
  claim every track in result.tracks { track.size == 2 }

  codes = List.filled((lamps.size * frames).round_up(64), as_predicted)
  Page { tracks: proof_only(lamps.map(history => track_of(history))), lamps, frames, codes }
}

pub inline fn Page.set(edit self, lamp: Size, frame: Size, setting: Setting) {
  proved require @is_at(lamp, frame, 1)
  claim @adds(old self, lamp, [setting])

  (history, at) = (@lamps[lamp], frame * @lamps.size + lamp)
  proof index_splits(frame, lamp, @lamps.size)
  proof adding_changes_only_its_codes(@tracks, lamp, [setting])
  @tracks = proof_only(@tracks.with_item_at(lamp, @tracks[lamp] + [setting]))
  surprise = history.surprise(setting)
  @lamps[lamp] = history.after(setting)
  if setting.is_open == history.latest.is_open
      and -small <= surprise.pan <= small
      and -small <= surprise.tilt <= small {
    @codes[at] = u8((surprise.pan + small) * 16 + surprise.tilt + small)
  } else {
    @codes[at] = code_closed
    @large.push((at, surprise))
  }
}

// A lamp that's still needs no codes to stay so.
pub inline fn Page.stay(edit self, lamp: Size, frame: Size, count: Int) {
  proved require @is_at(lamp, frame, count) and @lamps[lamp].latest == @lamps[lamp].before
  claim @adds(old self, lamp, repeated(old @lamps[lamp].latest, count))

  spec settings = repeated(@lamps[lamp].latest, count)
  proof adding_changes_only_its_codes(@tracks, lamp, settings)
  @tracks = proof_only(@tracks.with_item_at(lamp, @tracks[lamp] + settings))
}

pub spec fn repeated<T: Exact>(item: T, count: Int) -> [T] { range_list(0, count).map(_ => item) }

// The open settings at the lanes from 1 to `count`.
pub spec fn lit_settings(pans: Row, tilts: Row, count: Int) -> [Setting] {
  require 0 <= count < batch_size

  range_list(1, count + 1).map(k => Setting {
    pan: Angle.of(pans[k]) else 0,
    tilt: Angle.of(tilts[k]) else 0,
    is_open: true,
  })
}

inline fn surprises(angles: Row, last_change: Change) -> [i32; batch_size] {
  claim result[1] == angles[1] - angles[0] - last_change
  claim every k in 2..batch_size { result[k] == angles[k] - 2 * angles[k - 1] + angles[k - 2] }

  changed = changes(angles)
  var before: [Change; batch_size] = [0; batch_size], found = [i32(0); batch_size]
  for k in 0..batch_size { before[k] = changed[max(k - 1, 0)] }
  for k in 0..batch_size {
    found[k] = changed[k] - (if k == 1 { last_change } else { before[k] })
  }

  found
}

// The byte for a surprise of a lamp that stays open. A sum that wraps isn't used.
inline fn lit_code(pan: i32, tilt: i32) -> u8 {
  claim result == Code { surprise: Surprise { pan, tilt, is_open: true }, was_open: true }.byte()

  code = (pan <<% 4) +% tilt +% i32(as_predicted)
  u8.wrap(if max(pan.abs(), tilt.abs()) > small { i32(code_closed) } else { code })
}

// Sets `count` frames from `frame` on, to the lanes from 1 on. Lane 0 has the lamp's latest
// setting, and its shutter stays open.
pub inline fn Page.set_moves(
  edit self,
  lamp: Size,
  frame: Size,
  pans: Row,
  tilts: Row,
  count: Int,
) {
  require 0 < count < batch_size
  proved require @is_at(lamp, frame, count)
  proved require @lamps[lamp].latest.pan == pans[0]
    and @lamps[lamp].latest.tilt == tilts[0]
    and @lamps[lamp].latest.is_open
  proved require every k in 1..=count {
    Angle.of(pans[k]) is not none and Angle.of(tilts[k]) is not none
  }

  claim @adds(old self, lamp, lit_settings(pans, tilts, count))

  (history, stride) = (@lamps[lamp], @lamps.size)
  pan = surprises(pans, i32(history.latest.pan - history.before.pan))
  tilt = surprises(tilts, i32(history.latest.tilt - history.before.tilt))
  spec track = @tracks[lamp] + lit_settings(pans, tilts, count)
  proof adding_changes_only_its_codes(@tracks, lamp, lit_settings(pans, tilts, count))
  @tracks = proof_only(@tracks.with_item_at(lamp, track))
  prove every k in 1..=count {
    code_in(track, frame + k - 1)
      == Code { surprise: Surprise { pan: pan[k], tilt: tilt[k], is_open: true }, was_open: true }
  }

  var codes = [u8(0); batch_size]
  for k in 0..batch_size { codes[k] = lit_code(pan[k], tilt[k]) }
  start = frame * stride + lamp
  var at = start
  for done, code in codes[1..count + 1] {
    invariant at == (frame + done) * stride + lamp and @codes.size == old @codes.size
    invariant every i, kept in @codes {
      kept
        == if i % stride == lamp and frame <= i / stride < frame + done {
          code_at(@tracks, i).byte()
        } else {
          (old @codes)[i]
        }
    }

    proof index_splits(frame + done, lamp, stride)
    @codes[at] = code
    at += stride
  }

  is_large = bitmask_x32(k => codes[k] == code_closed)
  each_lane(u64(is_large) & ((u64(2) << count) - 2), k => {
    invariant every item in @large { is_surprise_at(@tracks, item.0, item.1) }

    prove 1 <= k <= count
    proof index_splits(frame + k - 1, lamp, stride)
    @large.push((start + (k - 1) * stride, Surprise { pan: pan[k], tilt: tilt[k], is_open: true }))
  })

  @lamps[lamp] = History {
    latest: Setting { pan: pans[count], tilt: tilts[count], is_open: true },
    before: Setting { pan: pans[count - 1], tilt: tilts[count - 1], is_open: true },
  }
}

fn put_skip(edit out: List<u8>, count: Int) {
  claim out == old out + skip_bytes(count)

  if count > longest_short_skip {
    out.push(code_skip)
    leb128.put(edit out, u64(count))
  } else if count > 0 {
    out.push(code_skip + u8(count))
  }
}

// A skip that takes up to two bytes, the first of which is the lower.
data Skip { bytes: u16, size: u8 }

fn Skip.new(count: Int) -> Skip {
  require 0 <= count < 128
  claim result.spelled() == skip_bytes(count) and result.size <= 2

  if count > longest_short_skip { return Skip { bytes: u16(count * 256 + code_skip), size: 2 } }
  Skip { bytes: u16(count + code_skip), size: u8(min(count, 1)) }
}

type Skips { by_count: List<Skip> }
  claim every count, skip in @by_count { skip.spelled() == skip_bytes(count) and skip.size <= 2 }

fn Skips.new() -> Skips { Skips { by_count: List.filled_by(128, Skip.new) } }

const skips = Skips()

// A page's codes, without the skips at its two ends, which join those of its neighbors.
pub type Packed {
  leading: Int,
  bytes: List<u8>,
  trailing: Int,
  pub readonly codes: ProofOnly<List<Code>>,
}
  claim is_skip(@codes, 0, 0, @leading)
    and is_skip(@codes, @leading, @codes.size - @trailing, @codes.size)
  claim @bytes == encoded(@codes[@leading..@codes.size - @trailing])
  claim if @bytes.is_empty() {
    @leading == @codes.size
  } else {
    @leading < @codes.size and not @codes[@leading].is_predicted()
  }

// The most that 64 settings take: a skip of any length, and then a code and two numbers for each.
const block_room = 11 + 64 * 7

// Packs the settings of a block whose bits are set, none of which is large or follows a long skip.
// `done` is how far the codes have got, and the result is the size of the output.
inline fn pack_small(
  block: [u8],
  start: Size,
  surprised: u64,
  edit done: Int,
  edit out: [u8],
  codes: ProofOnly<List<Code>>,
) -> Size {
  require block.size == 64, out.size == block_room
  proved require is_block(block, start, surprised, codes, done, done),
    every byte in block { byte != code_closed }
  claim result <= out.size and is_block_done(codes, start, old done, done)
  claim out[..result] == encoded(codes[old done..done])

  var size = 0, next = done - start, left = surprised
  while left != 0 {
    // The output is the encoding of the codes before the bits that are left.
    invariant is_block(block, start, left, codes, start + next, done)

    k = first_set_bit(left)
    proof the_first_bit_is_next(block, start, left, codes, start + next, done)
    skip = skips.by_count[k - next]
    spec before = out[..size]
    out.store_le16(size, skip.bytes)
    size += Int(skip.size) + 1
    out[size - 1] = block[k]
    prove out[..size] == before + skip.spelled() + [block[k]]
    (next, left) = (k + 1, clear_first_set_bit(left))
  }

  done = start + next
  size
}

// The same for any block. `large` has the page's large surprises in order, and `large_done` counts
// those that have been packed.
inline fn pack_any(
  block: [u8],
  start: Size,
  surprised: u64,
  edit done: Int,
  edit out: List<u8>,
  large: [(Size, Surprise)],
  edit large_done: Int,
  codes: ProofOnly<List<Code>>,
) {
  proved require is_block(block, start, surprised, codes, done, done)
  proved require every item in large { item.0 < codes.size and codes[item.0].surprise == item.1 }
  claim is_block_done(codes, start, old done, done)
    and out == old out + encoded(codes[old done..done])

  var left = surprised
  while left != 0 {
    k = first_set_bit(left)
    proof the_first_bit_is_next(block, start, left, codes, done, old done)
    put_skip(edit out, start + k - done)
    if block[k] == code_closed {
      (at, surprise) = large[large_done]
      if at != start + k { panic("each large setting has one surprise") }
      put_large(edit out, surprise)
      large_done += 1
    } else {
      out.push(block[k])
    }

    (done, left) = (start + k + 1, clear_first_set_bit(left))
  }
}

pub simd fn Page.pack(take self) -> Packed {
  claim result.codes == codes_of(old @tracks, old @frames)

  spec codes = codes_of(@tracks, @frames)
  proof the_bytes_are_the_codes(self)
  @large.sort_by(item => item.0)
  size = @lamps.size * @frames
  leading = @codes.find_where(code => code != as_predicted) else size
  var bytes = List<u8>(), buffer = [u8(0); 4096], buffered = 0, done = leading, large_done = 0
  var start = 0
  while start < @codes.size {
    invariant start >= 0 and start % 64 == 0 and 0 <= buffered <= buffer.size
    invariant is_skip(codes, leading, done, max(done, min(start, size)))
      and done <= max(start, leading)
    invariant if leading < min(start, size) { done > leading }
    invariant bytes + buffer[..buffered] == encoded(codes[leading..done])

    block = @codes[start..start + 64]
    surprised = bitmask_x64(k => block[k] != as_predicted)
    if surprised != 0 {
      prove is_block(block, start, surprised, codes, done, done)
      is_small = start - done <= 64 and bitmask_x64(k => block[k] == code_closed) == 0
      if not is_small or buffered + block_room > buffer.size {
        bytes.extend(buffer[..buffered])
        buffered = 0
      }

      spec before = done
      spec written = bytes + buffer[..buffered]
      if is_small {
        buffered += pack_small(
          block,
          start,
          surprised,
          edit done,
          edit buffer[buffered..buffered + block_room],
          proof_only(codes),
        )
      } else {
        pack_any(
          block,
          start,
          surprised,
          edit done,
          edit bytes,
          @large,
          edit large_done,
          proof_only(codes),
        )
      }

      prove bytes + buffer[..buffered] == written + encoded(codes[before..done])
      prove codes[leading..done] == codes[leading..before] + codes[before..done]
      proof encodings_join(codes[leading..before], codes[before..done])
    }

    start += 64
  }

  bytes.extend(buffer[..buffered])
  proof only_no_codes_have_no_bytes(codes[leading..done])
  Packed { leading, bytes, trailing: size - done, codes: proof_only(codes) }
}

fn put_large(edit out: List<u8>, surprise: Surprise) {
  claim out
    == old out
      + [if surprise.is_open { code_open } else { code_closed }]
      + signed_bytes(surprise.pan)
      + signed_bytes(surprise.tilt)

  out.push(if surprise.is_open { code_open } else { code_closed })
  leb128.put_zigzag(edit out, surprise.pan)
  leb128.put_zigzag(edit out, surprise.tilt)
}

// Joins pages into a file, and passes its bytes on as it goes.
pub type Writer {
  unsent: List<u8>,
  checksum: u32 = 0,
  skipped: Int = 0,
  pub readonly header: ProofOnly<Header>,
  pub readonly codes: ProofOnly<List<Code>> = proof_only([]),  // Of the pages so far.
  sent: ProofOnly<List<u8>> = proof_only([]),                  // All that has been passed on.
}

// Whether it has dealt with all that it was given, as it has unless a write failed.
pub spec fn Writer.is_up_to_date(self) -> Bool {
  is_skip(@codes, 0, @codes.size - @skipped, @codes.size)
    and @sent + @unsent == header_bytes(@header) + encoded(@codes[..@codes.size - @skipped])
    and @checksum == crc.crc32_of(0, @sent)
}

pub fn Writer.new(header: Header) -> Writer {
  claim result.is_up_to_date() and result.header == header and result.codes == []

  Writer { unsent: header.encoded(), header: proof_only(header) }
}

// Every byte of the file goes through here.
inline fn pass_on<E>(bytes: [u8], edit sent: ProofOnly<List<u8>>, write: fn([u8]) fails E) fails E {
  write(bytes)
  sent = proof_only(sent + bytes)
}

fn Writer.send<E>(edit self, bytes: [u8], write: fn([u8]) fails E) fails E {
  proved require @checksum == crc.crc32_of(0, @sent)
  claim if succeeds {
    @sent == old @sent + old @unsent + skip_bytes(old @skipped) + bytes
      and @unsent == []
      and @checksum == crc.crc32_of(0, @sent)
  }

  put_skip(edit @unsent, @skipped)
  proof crc.crc32_of_concatenation(0, @sent, @unsent)
  @checksum = crc.crc32(crc.crc32(@checksum, @unsent), bytes)
  pass_on(@unsent, edit @sent, write)
  pass_on(bytes, edit @sent, write)
  @unsent.clear()
}

pub fn Writer.add<E>(edit self, page: Packed, write: fn([u8]) fails E) fails E {
  proved require @is_up_to_date()
  claim if succeeds {
    @is_up_to_date() and @header == old @header and @codes == old @codes + page.codes
  }

  proof a_page_follows(@codes, @skipped, page)
  @codes = proof_only(@codes + page.codes)
  @skipped += page.leading
  if page.bytes.is_empty() { return }
  @send(page.bytes, write)
  @skipped = page.trailing
}

// Returns all the bytes that were passed on.
pub fn Writer.finish<E>(take self, write: fn([u8]) fails E) -> ProofOnly<List<u8>> fails E {
  proved require @is_up_to_date()
  claim if succeeds {
    result == sealed(header_bytes(old @header) + encoded(old @codes))
  }

  proof a_skip_follows(@codes, 0, @codes.size - @skipped, @codes.size)
  @send([], write)
  pass_on(@checksum.le_bytes(), edit @sent, write)
  proof_only(@sent)
}
