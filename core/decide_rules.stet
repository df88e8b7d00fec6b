// The rules of `Target.decide`. In each, `self` is the target after the decision, and `before` is
// the target before it. `choose` gives the value that's wanted, and has claims of its own.
part of target

// With no switch waiting, the value is the winner's, as limited by the ranges above it.
spec fn Target.picks_value(self, before: Target<V>, decision: Decision<V>) -> Bool {
  Decision { value, winner, .. } = decision
  follows_winner(@commands, @fallback, winner, value)
    and obeys_ranges(@commands, winner?.priority, value)
    // It only moves from the last decision's to the fallback, or for a command that stands.
    and (value == before.applied.value or value == @fallback or is_named(@commands, value))
}

// A switch only waits if one is wanted, and only until the running minimum time is up. It never
// keeps out a winner that's above the hold.
spec fn Target.only_delays_a_switch(
  self,
  before: Target<V>,
  decision: Decision<V>,
  end: Moment,
  now: Moment,
) -> Bool {
  before.hold_ends == end
    and now < end
    and @hold is some(hold)
    and not switches(hold, before.applied.value, decision.value)
    and switches(hold, decision.value, choose(@commands, @fallback).value)
    and not (decision.winner is some(winner) and winner.priority > hold.priority)
}

// While a switch waits, the level goes just as far as the ranges that limit it say.
spec fn Target.holds_level(self, before: Target<V>, decision: Decision<V>) -> Bool {
  (last, value) = (before.applied.value, decision.value)
  @hold is some(hold)
    and is_held_level(@commands, hold, before.applied, decision.winner, value)
    // However that's worked out, it only moves toward off, and breaks no range above the hold.
    and is_toward_off(hold.off, last, value)
    and is_inside_ranges(@commands, hold.priority, value)
    // It only moves if a standing range rules it out, and then to the end of one.
    and (value == last or (is_excluded(@commands, none, last) and is_range_end(@commands, value)))
}

// Each switch starts a minimum time, which is remembered until it's up. That's cut short only by a
// command above the hold that leaves no room to carry on. One that just wants another level doesn't
// let a lower source switch.
spec fn Target.keeps_minimum_times(
  self,
  before: Target<V>,
  decision: Decision<V>,
  now: Moment,
) -> Bool {
  hold = @hold else return true
  last = before.applied.value
  has_switched = switches(hold, last, decision.value)
  minimum = if decision.value == hold.off { hold.min_off } else { hold.min_on }
  ends = if has_switched { some(now + minimum) } else { before.hold_ends }
  @hold_ends == still_to_come(ends, now)
    and if has_switched and still_to_come(before.hold_ends, now) is not none {
      any command in @commands { breaks_hold(command, hold, decision.winner, last) }
    }
}

// Every command that stands is told truly how it fares.
spec fn Target.explains_standings(self, decision: Decision<V>) -> Bool {
  wanted = choose(@commands, @fallback).value
  explains(decision.standings, @commands, decision.winner, wanted, decision.value)
}

// Nobody is told that they got a value that they didn't, or to wait when nothing is held. Nobody is
// blamed who has no command standing, or is below the one that they're said to be in the way of.
spec fn Target.misleads_nobody(self, decision: Decision<V>) -> Bool {
  every standing in decision.standings {
    source = standing.command.source
    match standing.status {
      :obeyed => not objects_to(standing.command, decision.value)
      :waiting => decision.held_until is not none
      :overridden(by) | :limited(by) => by != source
        and by.priority >= source.priority
        and any command in @commands { command.source == by }
    }
  }
}

// The next change is in the future, and is the first expiry or the end of a wait.
spec fn Target.names_next_change(self, decision: Decision<V>, now: Moment) -> Bool {
  Decision { held_until, next_change, .. } = decision
  is_no_later(next_change, held_until)
    and (every command in @commands { is_no_later(next_change, command.until) })
    and if next_change is some(next) {
      now < next and (held_until == next or any command in @commands { command.until == next })
    }
}

// One of the two levels is off, and the other isn't.
spec fn switches<V: Ordered + Copy + Owned>(hold: Hold<V>, from: V, to: V) -> Bool {
  (from == hold.off) != (to == hold.off)
}

spec fn still_to_come(moment: Moment?, now: Moment) -> Moment? {
  if moment is some(end) and now < end { moment } else { none }
}
