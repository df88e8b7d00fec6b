// One setting, and the commands that stand on it.
part decide_rules

import ./commands { Choice, Command, Demand, Source, choose, first_expiry }
import ./decision { Decision, earlier, explain }
import ./hold { Hold }
import ./refusal { Refusal, check_demand, check_hold, check_value }
import ./rules {
  breaks_hold, explains, follows_winner, has_expired, is_excluded, is_held_level, is_inside_ranges,
  is_named, is_no_later, is_range_end, is_ranked, is_toward_off, is_valid, is_valid_target,
  is_winner, no_ranges_conflict, obeys_ranges, objects_to,
}
import ./save { SavedTarget }

// A new target is sound, and every call keeps it so. That isn't a claim on every Target, and
// nothing that runs here has a `proved require`, since an importer would have to prove those again
// for its own type of value.
pub type Target<V: Ordered + Copy + Owned> {
  pub readonly fallback: V,
  pub readonly hold: Hold<V>?,
  // In rising order of rank: by priority, and then by when they were written.
  pub readonly commands: List<Command<V>> = [],
  // The value that the last decision gave, and whose it started as. A hold keeps to it while a
  // switch waits.
  applied: Choice<V>,
  // When the running minimum time is up, if there is one.
  hold_ends: Moment? = none,
}
  claim every pub method except [restore] {
    if (old self).is_sound() { @is_sound() }
  }

// The fallback is the value when nobody commands one. The target starts there, with no hold
// running.
pub fn Target.new(fallback: V, hold: Hold<V>? = none) -> Target<V> fails Refusal {
  claim succeeds == is_valid_target(fallback, hold)
  claim if succeeds { result.is_new(fallback, hold) and result.is_sound() }

  check_value(fallback)
  if hold is some(given) { check_hold(given) }
  Target { fallback, hold, applied: Choice { value: fallback } }
}

// Writes a source's command, in place of any that it had. It expires at `until`, if that's given.
pub fn Target.write(edit self, source: Source, demand: Demand<V>, until: Moment? = none)
    fails Refusal {
  spec written = Command { source, demand, until }

  claim succeeds == is_valid(demand)
  claim if fails { identical(self, old self) } else { @commands.has(written) }
  claim @commands.filter(command => command.source != source)
    == (old @commands).filter(command => command.source != source)
  claim identical(self, Target { ..old self, commands: @commands })

  // It ranks above the others at its priority.
  claim if (old self).is_sound() and succeeds {
    @commands.last_where(command => command.source.priority == source.priority) == written
  }

  check_demand(demand)
  @release(source)
  at = @commands.find_where(other => other.source.priority > source.priority) else @commands.size
  @commands.insert(at, Command { source, demand, until })
}

// Withdraws a source's command, if it has one.
pub fn Target.release(edit self, source: Source) {
  claim @commands == (old @commands).filter(command => command.source != source)
  claim identical(self, Target { ..old self, commands: @commands })

  @commands.retain(command => command.source != source)
}

// Makes a source's command last for at least `length` from now, and keeps its place in a tie.
// Returns whether the source has a command that hasn't expired, even if its expiry didn't move.
pub fn Target.extend(edit self, source: Source, now: Moment, length: Duration) -> Bool {
  claim if (old self).is_sound() {
    result
      == any before in old @commands { before.source == source and not has_expired(before, now) }
  }

  claim identical(self, Target { ..old self, commands: @commands })

  // Every command keeps its place and what it asks for, and none ends sooner.
  claim @commands.size == (old @commands).size
  claim every at, before in old @commands {
    identical(@commands[at], Command { ..before, until: @commands[at].until })
      and is_no_later(before.until, @commands[at].until)
  }

  // An expiry moves just if it's this source's, and is yet to come but sooner than the new one.
  claim if (old self).is_sound() {
    every at, before in old @commands {
      is_due = before.source == source and before.until is some(end) and now < end < now + length
      @commands[at].until == if is_due { some(now + length) } else { before.until }
    }
  }

  edit command = @commands.first_where(one => one.source == source) else return false

  // An expired command is kept until the next decision, and mustn't come back.
  if not command.stands_at(now) { return false }
  if command.until is some(expiry) { command.until = max(expiry, now + length) }
  true
}

// Returns the effective value at this moment, which the caller is expected to apply. A target only
// switches here, so its minimum times count from when the caller could first have acted.
pub fn Target.decide(edit self, now: Moment) -> Decision<V> {
  spec was_sound = (old self).is_sound()

  claim terminates

  // It drops what has expired, keeps its set-up, and remembers the level and whose that is.
  claim @commands == (old @commands).filter(command => not has_expired(command, now))
  claim @hold == old @hold and @fallback == old @fallback
  claim @applied.value == result.value
  claim @applied.winner
    == if result.held_until is none { result.winner } else { old @applied.winner }

  // The rules of the answer, which decide_rules.stet spells out.
  claim is_winner(@commands, result.winner) and @names_next_change(result, now)
  claim if was_sound { @keeps_minimum_times(old self, result, now) }
  claim if was_sound { @explains_standings(result) and @misleads_nobody(result) }
  claim if was_sound {
    if result.held_until is some(end) {
      @only_delays_a_switch(old self, result, end, now) and @holds_level(old self, result)
    } else {
      @picks_value(old self, result)
    }
  }

  // The state that's left behind gives the same answer.
  claim if was_sound {
    identical(result, @decision_for(choose(@commands, @fallback)))
  }

  // Expired commands are dropped for good, so that a clock that's set back can't revive one.
  @commands.retain(command => command.stands_at(now))
  if @hold_ends is some(end) and end <= now { @hold_ends = none }

  wanted = choose(@commands, @fallback)
  decision = @decision_for(wanted)
  if decision.held_until is none {
    @accept(wanted, now)
  } else {
    proof if was_sound and @hold is some(hold) {
      hold.held_value_stays(@commands, @applied, wanted, decision.value)
      no_ranges_conflict(@commands, hold.priority, decision.value, wanted.value)
    }

    @applied.value = decision.value
  }

  decision
}

fn Target.decision_for(self, wanted: Choice<V>) -> Decision<V> {
  held = @held_value(wanted)
  held_until = if held is none { none } else { @hold_ends }
  next_change = earlier(held_until, first_expiry(@commands))
  value = held else wanted.value
  standings = explain(@commands, wanted, value)
  Decision { value, winner: wanted.winner, held_until, next_change, standings }
}

fn Target.held_value(self, wanted: Choice<V>) -> V? {
  if @hold_ends is none { return none }
  (try @hold).held_value(@commands, @applied, wanted)
}

// Lets a choice take effect. Any switch starts a new minimum time, even one that broke a hold.
fn Target.accept(edit self, wanted: Choice<V>, now: Moment) {
  if @hold is some(hold) and hold.is_switch(@applied.value, wanted.value) {
    @hold_ends = hold.end_for(wanted.value, now)
  }

  @applied = wanted
}

// What's kept of it through a restart.
internal fn Target.saved(self, name: Str) -> SavedTarget<V> {
  SavedTarget { name, commands: @commands, applied: @applied, hold_ends: @hold_ends }
}

// Takes over a saved target's state, and keeps its own set-up.
internal fn Target.restore(edit self, take saved: SavedTarget<V>) {
  claim if is_ranked(saved.commands) { @is_sound() }

  @commands = saved.commands
  @applied = saved.applied

  // Without a hold, the time is dropped, or a later restart that adds one would start it again.
  @hold_ends = if @hold is none { none } else { saved.hold_ends }
}

// What each call makes of a copy of the target. Board's claims use these to say that it treats its
// targets just as if they stood alone, so every claim above holds of them too.
internal fn Target.after_write(self, command: Command<V>) -> Target<V> {
  var target = copy self
  target.write(command.source, command.demand, command.until) catch _ {}
  target
}

internal fn Target.after_release(self, source: Source) -> Target<V> {
  var target = copy self
  target.release(source)
  target
}

internal fn Target.after_extend(
  self,
  source: Source,
  now: Moment,
  length: Duration,
) -> (Target<V>, Bool) {
  var target = copy self
  has_command = target.extend(source, now, length)
  (target, has_command)
}

internal fn Target.after_decide(self, now: Moment) -> (Target<V>, Decision<V>) {
  proved require @is_sound()  // Only claims call this, so no importer has to prove it.

  // Without this, Board.decide's claims would only hold if this call returns, which is too little
  // for the laws that use them. The promise to callers is `a_lone_decision_never_panics`.
  claim never panics

  var target = copy self
  decision = target.decide(now)
  (target, decision)
}

// Its commands are in order, and only a hold keeps a time running.
pub spec fn Target.is_sound(self) -> Bool {
  is_ranked(@commands) and if @hold is none { @hold_ends is none }
}

// It's at its fallback, with no commands and no hold running.
pub spec fn Target.is_new(self, fallback: V, hold: Hold<V>?) -> Bool {
  identical(self, Target {
    fallback,
    hold,
    commands: [],
    applied: Choice { value: fallback },
    hold_ends: none,
  })
}

// It has the set-up that it had before, and the saved state. Only a hold keeps a time running.
internal spec fn Target.is_restored(self, before: Target<V>, saved: SavedTarget<V>) -> Bool {
  identical(self, Target {
    ..before,
    commands: saved.commands,
    applied: saved.applied,
    hold_ends: if before.hold is none { none } else { saved.hold_ends },
  })
}

internal spec fn Target.is_saved_as(self, saved: SavedTarget<V>) -> Bool {
  identical((saved.commands, saved.applied, saved.hold_ends), (@commands, @applied, @hold_ends))
}

// These let proved.stet read the two private fields. They aren't methods, so importers can't.
pub spec fn level_of<V: Ordered + Copy + Owned>(target: Target<V>) -> V { target.applied.value }

pub spec fn hold_end_of<V: Ordered + Copy + Owned>(target: Target<V>) -> Moment? {
  target.hold_ends
}

// The package doesn't use these three. They stay because an importer's proofs may name them.
pub spec fn Target.is_at(self, value: V) -> Bool { level_of(self) == value }

pub spec fn Target.is_keeping(self, is_off: Bool, until: Moment?) -> Bool {
  @hold is some(hold) and @is_at(hold.off) == is_off and hold_end_of(self) == until
}

pub spec fn Target.is_running(self, level: V, end: Moment) -> Bool {
  @is_at(level) and hold_end_of(self) == end
}
