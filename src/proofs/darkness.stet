// Shows that an area which the quick bounds rule out at one pose is far from the poses around it.
part of darkness

// What a clearance loses to slack and to rounding, as a sine.
const spare = 400

spec fn is_outside_by(fences: [Fence], direction: Direction, by_sine: Int) -> Bool {
  outside_of(fences, direction) >= (by_sine + spare) << normal_bits
}

proof fn all_are_suspects(area: Size) { claim is_suspect(all_suspects, area) }

proof fn none_is_near(darkness: Darkness, direction: Direction, count: Int) {
  claim darkness.nearest(0, direction, count) == darkness.far
}

// The quick bounds

spec fn is_rank_of(rank: Rank, areas: [List<Fence>], first: Int) -> Bool {
  every k in 0..suspect_bits {
    (rank.x[k] == 0 and rank.y[k] == 0 and rank.z[k] == 0)
      or (0 <= first + k < areas.size and any fence in areas[first + k] {
        rank.x[k] == fence.x >> normal_cut
          and rank.y[k] == fence.y >> normal_cut
          and rank.z[k] == fence.z >> normal_cut
      })
  }
}

spec fn coarse_dot(rank: Rank, k: Int, direction: Direction) -> Int {
  require 0 <= k < suspect_bits

  rank.x[k] * (direction.x >> direction_cut)
    + rank.y[k] * (direction.y >> direction_cut)
    + rank.z[k] * (direction.z >> direction_cut)
}

spec fn is_coarse_bound(bound: Int, fences: [Fence], direction: Direction) -> Bool {
  bound <= 0
    or outside_of(fences, direction)
      >= (bound << (normal_cut + direction_cut)) - ((blur - spare) << normal_bits)
}

proof fn cut_loses_little(normal: Component, part: Sine) {
  claim normal * part
    >= (((normal >> normal_cut) * (part >> direction_cut)) << (normal_cut + direction_cut))
      - (100 << normal_bits)
}

proof fn rank_is_bound(rank: Rank, areas: [List<Fence>], first: Int, k: Int, direction: Direction) {
  require is_rank_of(rank, areas, first), 0 <= k < suspect_bits, 0 <= first + k < areas.size
  claim is_coarse_bound(coarse_dot(rank, k, direction), areas[first + k], direction)

  prove every fence in areas[first + k] {
    if rank.x[k] == fence.x >> normal_cut
        and rank.y[k] == fence.y >> normal_cut
        and rank.z[k] == fence.z >> normal_cut {
      is_coarse_bound(coarse_dot(rank, k, direction), areas[first + k], direction)
    }
  } by {
    // Each of the three products loses a third of what's allowed. The last needs no hint.
    cut_loses_little(fence.x, direction.x)
    cut_loses_little(fence.y, direction.y)
  }
}

// Turning the beam

// `Fence.dot` times `unit`, with no rounding of the direction.
spec fn unrounded(fence: Fence, bearing: Int, tilt: Int) -> Int {
  along(-unit * fence.z, along(fence.x, fence.y, bearing), tilt)
}

proof fn share_loses_little(normal: Component, product: Int) {
  claim (unit * (normal * (product / unit)) - normal * product).abs() <= unit * longest_normal
}

proof fn rounding_loses_little(fence: Fence, bearing: Int, tilt: Int) {
  claim (unit * fence.dot(heading(bearing, tilt)) - unrounded(fence, bearing, tilt)).abs()
    <= 2 * unit * longest_normal

  share_loses_little(fence.x, sine_of(tilt) * cosine_of(bearing))
  share_loses_little(fence.y, sine_of(tilt) * sine_of(bearing))
}

proof fn panning_loses_little(fence: Fence, from: Int, to: Int, tilt: Int) {
  claim unrounded(fence, to, tilt)
    >= unrounded(fence, from, tilt) - unit * steepest * longest_normal * (to - from).abs()

  along_changes_slowly(fence.x, fence.y, longest_normal, from, to)
  change = along(fence.x, fence.y, to) - along(fence.x, fence.y, from)
  product_grows(
    change.abs(),
    sine_of(tilt).abs(),
    steepest * longest_normal * (to - from).abs(),
    unit,
  )
}

proof fn tilting_loses_little(fence: Fence, bearing: Int, from: Int, to: Int) {
  claim unrounded(fence, bearing, to)
    >= unrounded(fence, bearing, from)
      - longest_unit * steepest * longest_normal * (to - from).abs()

  along_is_bounded(fence.x, fence.y, bearing)
  along_changes_slowly(
    -unit * fence.z,
    along(fence.x, fence.y, bearing),
    longest_unit * longest_normal,
    from,
    to,
  )
}

proof fn turning_loses_little(
  fences: [Fence],
  from_bearing: Int,
  from_tilt: Int,
  bearing: Int,
  tilt: Int,
) {
  claim outside_of(fences, heading(bearing, tilt))
    >= outside_of(fences, heading(from_bearing, from_tilt))
      - ((per_angle * ((bearing - from_bearing).abs() + (tilt - from_tilt).abs()) + 20)
        << normal_bits)

  prove every fence in fences {
    fence.dot(heading(bearing, tilt))
      >= fence.dot(heading(from_bearing, from_tilt))
        - ((per_angle * ((bearing - from_bearing).abs() + (tilt - from_tilt).abs()) + 20)
          << normal_bits)
  } by {
    rounding_loses_little(fence, from_bearing, from_tilt)
    rounding_loses_little(fence, bearing, tilt)
    panning_loses_little(fence, from_bearing, bearing, from_tilt)
    tilting_loses_little(fence, bearing, from_tilt, tilt)
  }
}

proof fn suspects_decide(
  darkness: Darkness,
  suspects: Suspects,
  direction: Direction,
  count: Int,
  least: Int,
) {
  require every area, fences in darkness.areas {
    is_suspect(suspects, area) or outside_of(fences, direction) >= least
  }

  claim min(darkness.nearest(all_suspects, direction, count), least)
    == min(darkness.nearest(suspects, direction, count), least)
  decreases count

  if 0 < count <= darkness.areas.size {
    all_are_suspects(count - 1)
    suspects_decide(darkness, suspects, direction, count - 1, least)
  }
}

// Near the pose that the suspects were found at, they decide any clearance up to `extra`.
pub proof fn only_suspects_matter(
  darkness: Darkness,
  suspects: Suspects,
  middle: Pose,
  angle: Int,
  pose: Pose,
  extra: Int,
) {
  require darkness.are_others_far(suspects, middle, angle),
    extra >= 0,
    distance(middle, pose) + extra <= angle
  claim darkness.clearance_at(pose) > extra
    or darkness.clearance_at(pose)
      == darkness.clearance_among(suspects, pose.pan + darkness.facing, pose.tilt)
  claim darkness.clearance_among(0, pose.pan + darkness.facing, pose.tilt) >= darkness.longest_step

  direction = heading(pose.pan + darkness.facing, pose.tilt)
  least = (extra * per_angle + darkness.beam_edge + spare - 20) << normal_bits
  prove every area, fences in darkness.areas {
    if not is_suspect(suspects, area) { outside_of(fences, direction) >= least }
  } by {
    turning_loses_little(
      fences,
      middle.pan + darkness.facing,
      middle.tilt,
      pose.pan + darkness.facing,
      pose.tilt,
    )
  }

  suspects_decide(darkness, suspects, direction, darkness.areas.size, least)
  none_is_near(darkness, direction, darkness.areas.size)
}
