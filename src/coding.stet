// Says, for proofs, which codes stand for some frames. src/frames.stet describes the format.
//
// A lamp's track is its settings in order, after the two that the first is predicted from.
import ./frames { History, Setting, Surprise, code_closed, small }

// What the file has to say about one setting.
pub data Code { surprise: Surprise, was_open: Bool }

pub spec fn Code.is_small(self) -> Bool {
  @surprise.is_open == @was_open and @surprise.pan.abs() <= small and @surprise.tilt.abs() <= small
}

pub spec fn Code.is_predicted(self) -> Bool {
  @is_small() and @surprise.pan == 0 and @surprise.tilt == 0
}

// The byte that a page keeps for it.
pub spec fn Code.byte(self) -> u8 {
  if @is_small() { u8((@surprise.pan + small) * 16 + @surprise.tilt + small) } else { code_closed }
}

// A track with no frames yet.
pub spec fn track_of(history: History) -> [Setting] { [history.before, history.latest] }

pub spec fn history_before(track: [Setting], frame: Int) -> History {
  require 0 <= frame <= track.size - 2

  History { latest: track[frame + 1], before: track[frame] }
}

// A frame that the track hasn't got to counts as predicted.
pub spec fn code_in(track: [Setting], frame: Int) -> Code {
  if 0 <= frame < track.size - 2 {
    history = history_before(track, frame)
    Code { surprise: history.surprise(track[frame + 2]), was_open: history.latest.is_open }
  } else {
    Code { surprise: Surprise { pan: 0, tilt: 0, is_open: false }, was_open: false }
  }
}

// The codes go a frame at a time, with one for each lamp.
pub spec fn code_at(tracks: [List<Setting>], at: Int) -> Code {
  if at < 0 or tracks.size == 0 { return code_in([], 0) }
  code_in(tracks[at % tracks.size], at / tracks.size)
}
