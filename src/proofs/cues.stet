// Lemmas about switches and cues.
part of cues

// The tick of a switch, or the one after the last stance if there are no more.
spec fn tick_of(switches: [Switch], stances: [Stance], first: Int, index: Int) -> Int {
  if 0 <= index < switches.size { switches[index].tick } else { first + stances.size - 1 }
}

// The subject stays the same from the switch before this one.
proof fn nothing_changes_between(switches: [Switch], stances: [Stance], first: Int, index: Int) {
  require are_switches_of(switches, stances, first), 0 <= index <= switches.size

  spec from = if index == 0 { first - 1 } else { Int(switches[index - 1].tick) }
  claim every tick in from..tick_of(switches, stances, first, index) {
    subject_at(stances, first, tick) == subject_at(stances, first, from)
  }

  prove every i in index..switches.size {
    switches[i].tick >= tick_of(switches, stances, first, index)
  }

  prove every tick in from + 1..tick_of(switches, stances, first, index) {
    subject_at(stances, first, tick) == subject_at(stances, first, tick - 1)
  }
}

spec fn is_in_cue(cues: [Cue], route: Int, tick: Int) -> Bool {
  any cue in cues {
    cue.route == route and cue.span.first <= tick < cue.span.last
  }
}

// Stances that go on from the last of some others can be joined to them, and so can their switches.
pub proof fn switches_join(
  switches: [Switch],
  stances: [Stance],
  first: Int,
  more: [Switch],
  next: [Stance],
) {
  require stances.size > 0, next.size > 0, next[0].subject == stances[stances.size - 1].subject
  require are_switches_of(switches, stances, first),
    are_switches_of(more, next, first + stances.size - 1)
  claim are_switches_of(switches + more, stances + next[1..], first)
}

// Stances with the same subject need no switch.
pub proof fn no_switch_is_needed(
  switches: [Switch],
  stances: [Stance],
  first: Int,
  more: [Stance],
) {
  require stances.size > 0, are_switches_of(switches, stances, first)
  require every stance in more { stance.subject == stances[stances.size - 1].subject }
  claim are_switches_of(switches, stances + more, first)
}

pub proof fn one_switch_is_needed(
  switches: [Switch],
  stances: [Stance],
  first: Int,
  switch: Switch,
  stance: Stance,
) {
  require stances.size > 0, are_switches_of(switches, stances, first)
  require switch.tick == first + stances.size - 1,
    switch.route() == stance.subject,
    stance.subject != stances[stances.size - 1].subject
  claim are_switches_of(switches + [switch], stances + [stance], first)
}
