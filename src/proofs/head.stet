// Shows that a glide may leave out the areas that are far from its clearing.
part of head

// Whether all that's farther than `spread` from the middle is a whole move from both ends of it.
spec fn is_within(middle: Pose, spread: Int, from: Pose, to: Pose) -> Bool {
  max(distance(middle, from), distance(middle, to)) + distance(from, to) <= spread
}

// Whether a lit lamp that has got to one pose may go on to another, if its motors are fast enough.
spec fn may_go_on(darkness: Darkness, from: Pose, to: Pose) -> Bool {
  if darkness.clearance_at(from) > 0 and distance(from, to) <= darkness.longest_step {
    darkness.is_clear_move(from, to)
  }
}

// The test that a glide makes, of the suspects alone.
spec fn is_clear_of(darkness: Darkness, suspects: u16, from: Pose, to: Pose) -> Bool {
  before = darkness.clearance_among(suspects, from.pan + darkness.facing, from.tilt)
  after = darkness.clearance_among(suspects, to.pan + darkness.facing, to.tilt)
  after > 0 and distance(from, to) < before + after
}

proof fn suspects_settle_it(
  darkness: Darkness,
  suspects: u16,
  middle: Pose,
  spread: Int,
  from: Pose,
  to: Pose,
) {
  require darkness.are_others_far(suspects, middle, spread), is_within(middle, spread, from, to)
  require darkness.longest_step > 0
  claim if suspects == 0 or is_clear_of(darkness, suspects, from, to) {
    may_go_on(darkness, from, to)
  }

  only_suspects_matter(darkness, suspects, middle, spread, from, distance(from, to))
  only_suspects_matter(darkness, suspects, middle, spread, to, distance(from, to))
}
