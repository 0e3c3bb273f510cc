// Lemmas about switches and spells.
part of spells

// The tick of a switch, or the one after the last stance if there are no more.
spec fn tick_of(switches: [Switch], stances: [Stance], first: Int, index: Int) -> Int {
  if 0 <= index < switches.size { switches[index].tick } else { first + stances.size - 1 }
}

// The subject stays the same from the switch before this one.
proof fn nothing_changes_between(switches: [Switch], stances: [Stance], first: Int, index: Int) {
  require are_switches_of(switches, stances, first), 0 <= index <= switches.size

  spec from = if index == 0 { first - 1 } else { Int(switches[index - 1].tick) }
  claim every tick in from..tick_of(switches, stances, first, index) {
    subject_at(stances, first, tick) == subject_at(stances, first, from)
  }

  prove every i in 0..index { switches[index - 1 - i].tick <= from }
  prove every i in 0..index { switches[i].tick <= from } by {
    prove switches[index - 1 - (index - 1 - i)].tick <= from
  }

  prove every i in index..switches.size {
    switches[i].tick >= tick_of(switches, stances, first, index)
  }

  prove every tick in from + 1..tick_of(switches, stances, first, index) {
    subject_at(stances, first, tick) == subject_at(stances, first, tick - 1)
  }

  prove every tick in from..tick_of(switches, stances, first, index) {
    subject_at(stances, first, tick) == subject_at(stances, first, from)
  }
}

spec fn is_in_spell(spells: [Spell], route: Int, tick: Int) -> Bool {
  any spell in spells {
    spell.route == route and spell.span.first <= tick < spell.span.last
  }
}

proof fn spells_cover_the_light(
  spells: [Spell],
  stances: [List<Stance>],
  first: Int,
  route: Int,
  tick: Int,
) {
  require are_spells_of(spells, stances, first),
    every own in stances { own.size > 0 and own[0].subject is none }
  claim is_in_spell(spells, route, tick) == is_lit(stances, first, route, tick)

  prove every spell in spells {
    if spell.route == route and spell.span.first <= tick < spell.span.last {
      subject_at(stances[spell.lamp], first, tick) == spell.route
        and subject_at(stances[spell.lamp], first, tick + 1) == spell.route
    }
  }

  prove every lamp, own in stances {
    if subject_at(own, first, tick) is some(subject)
        and subject == route
        and subject_at(own, first, tick + 1) == subject {
      is_in_spell(spells, route, tick)
    }
  } by {
    prove has_spell(spells, lamp, tick)
  }
}

// Stances that go on from the last of some others can be joined to them, and so can their switches.
pub proof fn switches_join(
  switches: [Switch],
  stances: [Stance],
  first: Int,
  more: [Switch],
  next: [Stance],
) {
  require stances.size > 0, next.size > 0, next[0].subject == stances[stances.size - 1].subject
  require are_switches_of(switches, stances, first),
    are_switches_of(more, next, first + stances.size - 1)
  claim are_switches_of(switches + more, stances + next[1..], first)

  (whole, joint) = (stances + next[1..], first + stances.size - 1)
  prove every tick in first - 1..joint {
    subject_at(whole, first, tick) == subject_at(stances, first, tick)
  }

  prove every tick in joint - 1..joint + next.size - 1 {
    subject_at(whole, first, tick) == subject_at(next, joint, tick)
  }
}

// Stances with the same subject need no switch.
pub proof fn no_switch_is_needed(
  switches: [Switch],
  stances: [Stance],
  first: Int,
  more: [Stance],
) {
  require stances.size > 0, are_switches_of(switches, stances, first)
  require every stance in more { stance.subject == stances[stances.size - 1].subject }
  claim are_switches_of(switches, stances + more, first)

  next = [stances[stances.size - 1]] + more
  switches_join(switches, stances, first, [], next)
  prove next[1..] == more
}

pub proof fn one_switch_is_needed(
  switches: [Switch],
  stances: [Stance],
  first: Int,
  switch: Switch,
  stance: Stance,
) {
  require stances.size > 0, are_switches_of(switches, stances, first)
  require switch.tick == first + stances.size - 1,
    switch.route() == stance.subject,
    stance.subject != stances[stances.size - 1].subject
  claim are_switches_of(switches + [switch], stances + [stance], first)

  next = [stances[stances.size - 1], stance]
  switches_join(switches, stances, first, [switch], next)
  prove next[1..] == [stance]
}
