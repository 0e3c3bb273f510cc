// Lemmas about a page's codes.
part of pages

// Whether a setting has been given for this position, and is off by this much.
spec fn is_surprise_at(tracks: [List<Setting>], at: Int, surprise: Surprise) -> Bool {
  at >= 0
    and tracks.size > 0
    and at / tracks.size < tracks[at % tracks.size].size - 2
    and code_at(tracks, at).surprise == surprise
}

proof fn adding_changes_only_its_codes(tracks: [List<Setting>], lamp: Int, settings: [Setting]) {
  require 0 <= lamp < tracks.size, tracks[lamp].size >= 2

  spec frame = tracks[lamp].size - 2
  spec after = tracks.with_item_at(lamp, tracks[lamp] + settings)
  claim every at: Size {
    code_at(after, at)
      == if at % tracks.size == lamp and frame <= at / tracks.size < frame + settings.size {
        code_in(tracks[lamp] + settings, at / tracks.size)
      } else {
        code_at(tracks, at)
      }
  }
}

// Packing

spec fn Skip.spelled(self) -> [u8] {
  if @size == 0 { return [] }
  if @size == 1 { [u8(@bytes % 256)] } else { [u8(@bytes % 256), u8(@bytes / 256)] }
}

proof fn the_bytes_are_the_codes(page: Page) {
  spec codes = codes_of(page.tracks, page.frames)
  claim every at, byte in page.codes {
    byte == if at < codes.size { codes[at].byte() } else { as_predicted }
  }

  claim every item in page.large { item.0 < codes.size and codes[item.0].surprise == item.1 }
}

// Whether a block has the bytes of the codes at `start`, and `left` has a bit for each of those
// that isn't predicted and is still to be packed. Those from `from` up to `done` have been packed.
spec fn is_block(block: [u8], start: Int, left: u64, codes: [Code], done: Int, from: Int) -> Bool {
  block.size == 64
    and start >= 0
    and done <= start + 64
    and is_skip(codes, from, done, max(done, start))
    and (every k in 0..64 {
      block[k] == if start + k < codes.size { codes[start + k].byte() } else { as_predicted }
    })
    and (every k in 0..64 {
      has_bit(left, k) == (start + k >= done and block[k] != as_predicted)
    })
    and (left != 0 or done > from)
}

spec fn is_block_done(codes: [Code], start: Int, from: Int, done: Int) -> Bool {
  from < done <= start + 64 and is_skip(codes, from, done, min(start + 64, codes.size))
}

proof fn the_first_bit_is_next(
  block: [u8],
  start: Int,
  left: u64,
  codes: [Code],
  done: Int,
  from: Int,
) {
  require is_block(block, start, left, codes, done, from), left != 0

  spec k = first_set_bit(left)
  claim done <= start + k < codes.size and codes[start + k].is_small() == (block[k] != code_closed)
  claim block[k] == codes[start + k].byte()
  claim encoded(codes[from..start + k + 1])
    == encoded(codes[from..done]) + skip_bytes(start + k - done) + codes[start + k].bytes()
  claim is_block(block, start, clear_first_set_bit(left), codes, start + k + 1, from)

  a_code_follows(codes, from, done, start + k)
}

proof fn only_no_codes_have_no_bytes(codes: [Code]) {
  claim (encoded(codes).size == 0) == (codes.size == 0)
}

// Joining

proof fn a_page_follows(codes: [Code], skipped: Int, page: Packed) {
  require is_skip(codes, 0, codes.size - skipped, codes.size)

  spec whole = codes + page.codes
  claim if page.bytes.size == 0 {
    is_skip(whole, 0, codes.size - skipped, whole.size)
      and whole[..codes.size - skipped] == codes[..codes.size - skipped]
  } else {
    is_skip(whole, 0, whole.size - page.trailing, whole.size)
      and encoded(whole[..whole.size - page.trailing])
        == encoded(codes[..codes.size - skipped]) + skip_bytes(skipped + page.leading) + page.bytes
  }

  (done, at, end) = (codes.size - skipped, codes.size + page.leading, whole.size - page.trailing)
  a_skip_follows(whole, 0, done, at)
  encodings_join(whole[..at], whole[at..end])
}
