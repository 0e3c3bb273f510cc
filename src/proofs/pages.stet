// Lemmas about a page's codes.
part of pages

// Whether a setting has been given for this position, and is off by this much.
spec fn is_surprise_at(tracks: [List<Setting>], at: Int, surprise: Surprise) -> Bool {
  at >= 0
    and tracks.size > 0
    and at / tracks.size < tracks[at % tracks.size].size - 2
    and code_at(tracks, at).surprise == surprise
}

proof fn adding_changes_only_its_codes(tracks: [List<Setting>], lamp: Int, settings: [Setting]) {
  require 0 <= lamp < tracks.size, tracks[lamp].size >= 2

  spec frame = tracks[lamp].size - 2
  spec after = tracks.with_item_at(lamp, tracks[lamp] + settings)
  claim every at: Size {
    code_at(after, at)
      == if at % tracks.size == lamp and frame <= at / tracks.size < frame + settings.size {
        code_in(tracks[lamp] + settings, at / tracks.size)
      } else {
        code_at(tracks, at)
      }
  }
}
