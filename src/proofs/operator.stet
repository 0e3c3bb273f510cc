// Lemmas about the stances that a glide adds.
part of operator

spec fn swept(sweep: Sweep, count: Int, subject: Size?) -> [Stance] {
  opaque

  require 0 <= count < batch_size
  claim result.size == count and every i in 0..count { result[i] == sweep.stance(i + 1, subject) }

  range_list(1, count + 1).map(k => sweep.stance(k, subject))
}

proof fn a_sweep_is_safe(
  lamp: Lamp,
  darkness: Darkness,
  before: [Stance],
  sweep: Sweep,
  count: Int,
  subject: Size?,
) {
  require 0 <= count < batch_size, is_safe_run(lamp, darkness, before)
  require before.last() == sweep.stance(0, subject)
  require every k in 1..=count {
    is_safe_move(lamp, darkness, sweep.stance(k - 1, subject), sweep.stance(k, subject))
  }

  claim is_safe_run(lamp, darkness, before + swept(sweep, count, subject))
  claim every k in 1..=count { is_safe(lamp, darkness, sweep.stance(k, subject)) }
}

proof fn a_sweep_is_written(
  track: [Setting],
  before: [Stance],
  sweep: Sweep,
  count: Int,
  subject: Size?,
) {
  require 0 <= count < batch_size, is_track_of(track, before), subject is not none
  require every k in 1..=count {
    Angle.of(sweep.pans[k]) is not none and Angle.of(sweep.tilts[k]) is not none
  }

  claim is_track_of(
    track + lit_settings(sweep.pans, sweep.tilts, count),
    before + swept(sweep, count, subject),
  )
}
