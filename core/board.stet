// A set of named targets that are commanded and decided together.
import json { Json }
import ./commands { Command, Demand, Source }
import ./decision { Decision, earlier }
import ./hold { Hold }
import ./refusal { Refusal, check_demand }
import ./rules { is_no_later, is_valid, is_valid_target }
import ./save { SavedTarget, is_exact, read_save, write_save }
import ./target { Target }

// Targets and groups share one set of names, so a command can be addressed to either.
pub type Board<V: Ordered + Copy + Owned> {
  targets: Map<Text, Target<V>>,
  groups: Map<Text, Set<Text>>,  // Each group's targets, including those of the groups inside it.
  // It has accepted a write, a release, an extension, a decision or a restore, which a restore
  // would undo.
  is_in_use: Bool = false,
}
  claim every pub method {
    if (old self).is_sound() { @is_sound() }
  }

pub data Report<V: Ordered + Copy + Owned> {
  decisions: Map<Text, Decision<V>>,  // One for each target, in the order that they were added.
  next_change: Moment?,               // The earliest of the decisions' next changes.
}

pub fn Board.new() -> Board<V> {
  claim every name: Text { not result.has(name) }
  claim not result.is_in_use
  claim result.is_sound()

  Board { targets: Map(), groups: Map() }
}

// Whether a target or a group has this name.
pub fn Board.has(self, name: Str) -> Bool {
  claim result == (@target(name) is not none or @groups.get(name) is not none)

  @targets.has(name) or @groups.has(name)
}

// Adds a target, which takes the fallback value when nobody commands one.
pub fn Board.add_target(edit self, name: Str, fallback: V, hold: Hold<V>? = none) fails Refusal {
  claim succeeds == (not (old self).has(name) and is_valid_target(fallback, hold))
  claim if fails { identical(self, old self) }
  claim @is_in_use == old @is_in_use
  claim if succeeds {
    @targets.get(name) is some(target) and target.is_new(fallback, hold)
  }

  // It comes last, and joins no group. Every other target stays as it was.
  claim if succeeds { @targets.keys() == (old @targets).keys() + [name] }
  claim identical(@groups, old @groups)
  claim every other, target in old @targets { identical(@targets.get(other), some(target)) }

  if @has(name) { fail :name_taken(name) }
  @targets[name] = Target.new(fallback, hold)
}

// Adds a name for several targets at once. Its members are targets or groups that were added
// before.
pub fn Board.add_group(edit self, name: Str, members: [Text]) fails Refusal {
  claim succeeds
    == (not (old self).has(name) and every member in members { (old self).has(member) })
  claim if fails { identical(self, old self) }
  claim @is_in_use == old @is_in_use

  // It reaches just what its members do. Every target and every other group stays as it was.
  claim if succeeds {
    @has(name) and every target: Text {
      @reaches(name, target) == any member in members { (old self).reaches(member, target) }
    }
  }

  claim identical(@targets, old @targets)
  claim every other: Text {
    other == name or identical(@groups.get(other), (old @groups).get(other))
  }

  if @has(name) { fail :name_taken(name) }
  var group = Set<Text>()
  for at, member in members {
    invariant every target: Text {
      group.has(target) == any done in members[..at] { @reaches(done, target) }
    }

    group.add_all(@targets_of(member))
  }

  @groups[name] = group
}

// The targets that a command to this name reaches.
pub fn Board.targets_of(self, name: Str) -> Set<Text> fails Refusal {
  claim succeeds == @has(name)
  claim if succeeds {
    every target: Text { result.has(target) == @reaches(name, target) }
  }

  if @targets.has(name) { return Set<Text>.of([name]) }
  @groups.get(name) else fail :unknown_name(name)
}

// One of the targets that `targets_of` gave. proved.stet shows that it's always there. A plain
// index would stop an importer's release, which doesn't use claims to prove the package's guards.
fn Board.member(self, name: Str) -> edit Target<V> {
  @targets.get(name) else panic("a group holds only targets")
}

// Writes a source's command to a target, or to each in a group, in place of any that it had there.
// It expires at `until`, if that's given.
pub fn Board.write(edit self, name: Str, source: Source, demand: Demand<V>, until: Moment? = none)
    fails Refusal {
  spec written = Command { source, demand, until }

  claim succeeds == (is_valid(demand) and @has(name))
  claim if fails { identical(self, old self) } else { @is_in_use }
  claim @has_same_names(old self)

  // A member changes as it would alone, so it keeps its other sources' commands and its running
  // hold.
  claim if succeeds {
    every member, target in @targets {
      before = (old @targets)[member]
      if @reaches(name, member) {
        target.commands.has(written) and identical(target, before.after_write(written))
      } else {
        identical(target, before)
      }
    }
  }

  check_demand(demand)  // Even an empty group refuses a bad demand.
  members = @targets_of(name)
  @is_in_use = true
  for member in members {
    invariant @has_changed_members(old self, name, _rest, (_, before, target) => {
      target.commands.has(written) and identical(target, before.after_write(written))
    })

    @member(member).write(source, demand, until)
  }
}

// Withdraws a source's command, if it has one, from a target or from each in a group.
pub fn Board.release(edit self, name: Str, source: Source) fails Refusal {
  claim succeeds == @has(name)
  claim if fails { identical(self, old self) } else { @is_in_use }
  claim @has_same_names(old self)
  claim every member, target in @targets {
    before = (old @targets)[member]
    if @reaches(name, member) {
      target.commands.all(command => command.source != source)
        and identical(target, before.after_release(source))
    } else {
      identical(target, before)
    }
  }

  members = @targets_of(name)
  @is_in_use = true
  for member in members {
    invariant @has_changed_members(old self, name, _rest, (_, before, target) => {
      identical(target, before.after_release(source))
    })

    @member(member).release(source)
  }
}

// Withdraws all of a source's commands, as when it shuts down.
pub fn Board.release_everywhere(edit self, source: Source) {
  claim @is_in_use
  claim @has_same_names(old self)
  claim every name, target in @targets {
    target.commands.all(command => command.source != source)
      and identical(target, (old @targets)[name].after_release(source))
  }

  @is_in_use = true
  for _, edit target in @targets { target.release(source) }
}

// Makes a source's command last for at least `length` from now, on a target or on each in a group.
// Returns those where it has a command that hasn't expired, even if its expiry didn't move.
pub fn Board.extend(
  edit self,
  name: Str,
  source: Source,
  now: Moment,
  length: Duration,
) -> Set<Text> fails Refusal {
  claim succeeds == @has(name)
  claim if fails { identical(self, old self) } else { @is_in_use }
  claim @has_same_names(old self)

  // A member changes as it would alone, and just those that would answer yes are returned.
  claim if succeeds {
    (every member in result { @reaches(name, member) }) and every member, target in @targets {
      before = (old @targets)[member]
      if @reaches(name, member) {
        identical((target, result.has(member)), before.after_extend(source, now, length))
      } else {
        identical(target, before)
      }
    }
  }

  members = @targets_of(name)
  @is_in_use = true
  var commanded = Set<Text>()
  for member in members {
    invariant every other in commanded { @reaches(name, other) and not _rest.has(other) }
    invariant @has_changed_members(old self, name, _rest, (done, before, target) => {
      identical((target, commanded.has(done)), before.after_extend(source, now, length))
    })

    if @member(member).extend(source, now, length) { commanded.add(member) }
  }

  commanded
}

// Returns every target's effective value at this moment, which the caller is expected to apply.
// Call it after writing, releasing, extending or restoring, and again at the report's
// `next_change`.
pub fn Board.decide(edit self, now: Moment) -> Report<V> {
  claim @is_in_use

  // Each target is decided as it would be alone, and that decision is reported under its name.
  claim @has_same_names(old self) and result.decisions.keys() == @targets.keys()
  claim if (old self).is_sound() {
    every name, target in @targets {
      identical((target, result.decisions[name]), (old @targets)[name].after_decide(now))
    }
  }

  // The report's next change is the earliest of its decisions', so it's in the future.
  claim every _, decision in result.decisions {
    is_no_later(result.next_change, decision.next_change)
  }

  claim if result.next_change is some(next) {
    now < next and any _, decision in result.decisions { decision.next_change == next }
  }

  @is_in_use = true
  var report = Report<V> { decisions: Map(), next_change: none }
  for name, edit target in @targets {
    invariant @has_same_names(old self)
    invariant report.decisions.size + _rest.size() == @targets.size
    invariant report.decisions.keys() == @targets.keys()[..report.decisions.size]
    invariant every other, _ in @targets { report.decisions.has(other) == not _rest.has(other) }
    invariant every other, current in @targets {
      (old @targets).get(other) is some(before)
        and if report.decisions.get(other) is some(made) {
          if before.is_sound() { identical((current, made), before.after_decide(now)) }
        } else {
          identical(current, before)
        }
    }

    invariant if report.next_change is some(next) {
      now < next and any _, made in report.decisions { made.next_change == next }
    }

    decision = target.decide(now)
    report.next_change = earlier(report.next_change, decision.next_change)
    report.decisions[name] = decision
  }

  report
}

// Returns every target's commands, level and running minimum time, as one line of text. Store it
// after each decision, before applying that decision's values.
pub fn Board.save<V: Ordered + Copy + Owned + Json>(self) -> Text {
  claim if is_exact<V>() and @is_sound() {
    read_save<V>(result) is some(saves)
      and saves.map(saved => saved.name) == @targets.keys()
      and every name, target in @targets {
        any saved in saves { saved.name == name and target.is_saved_as(saved) }
      }
  }

  write_save(@targets.map((name, target) => target.saved(name)))
}

// Gives each target what was saved under its name. Returns the saved names that aren't targets
// here, in the saved board's order. Call it after setting the board up.
pub fn Board.restore<V: Ordered + Copy + Owned + Json>(edit self, text: Str) -> List<Text>
    fails Refusal {
  claim if old @is_in_use {
    fails :already_in_use
  } else if read_save<V>(text) is none {
    fails :unreadable_save
  } else {
    succeeds
  }

  claim if fails { identical(self, old self) } else { @is_in_use }
  claim @has_same_names(old self)
  claim if succeeds and read_save<V>(text) is some(given) {
    are_restored(@targets, old @targets, given)
      and result == given.filter(one => not (old @targets).has(one.name)).map(one => one.name)
  }

  if @is_in_use { fail :already_in_use }
  saves = read_save<V>(text) else fail :unreadable_save
  @is_in_use = true
  var skipped = List<Text>()
  for at, saved in saves {
    invariant @has_same_names(old self)
    invariant are_restored(@targets, old @targets, saves[..at])
    invariant skipped
      == saves[..at].filter(one => not (old @targets).has(one.name)).map(one => one.name)

    if edit @targets.get(saved.name) is some(target) {
      target.restore(saved)
    } else {
      skipped.push(saved.name)
    }
  }

  skipped
}

// Groups hold only targets, and share no name with one. Every target is sound.
pub spec fn Board.is_sound(self) -> Bool {
  (every name, group in @groups {
    not @targets.has(name) and every member in group { @targets.has(member) }
  }) and every _, target in @targets { target.is_sound() }
}

// Lets proved.stet speak of one of the targets.
pub spec fn Board.target(self, name: Str) -> Target<V>? { @targets.get(name) }

// Lets proved.stet say that it's not too late to restore.
pub spec fn Board.is_unused(self) -> Bool { not @is_in_use }

// Both have the same targets' names, in the same order, and the same groups.
spec fn Board.has_same_names(self, other: Board<V>) -> Bool {
  @targets.keys() == other.targets.keys() and identical(@groups, other.groups)
}

// How far a loop over a name's members has got. Those that are no longer `left` have changed as
// `is_changed` says, given a member's name and its target before and after. No other target has.
spec fn Board.has_changed_members(
  self,
  at_start: Board<V>,
  name: Str,
  left: SpecSet<Text>,
  is_changed: fn(Str, Target<V>, Target<V>) -> Bool,
) -> Bool {
  every member, target in @targets {
    is_done = @reaches(name, member) and not left.has(member)
    at_start.targets.get(member) is some(before)
      and if is_done { is_changed(member, before, target) } else { identical(target, before) }
  }
}

// Each target has what was saved under its name, or is as it was before if nothing was.
spec fn are_restored<V: Ordered + Copy + Owned>(
  targets: Map<Text, Target<V>>,
  before: Map<Text, Target<V>>,
  saves: [SavedTarget<V>],
) -> Bool {
  every name, target in targets {
    before.get(name) is some(new)
      and (identical(target, new) or any saved in saves { saved.name == name })
      and every saved in saves {
        if saved.name == name { target.is_restored(new, saved) }
      }
  }
}

// Whether a command to this name is meant for this target.
pub spec fn Board.reaches(self, name: Str, target: Str) -> Bool {
  if @targets.has(name) {
    target == name
  } else {
    @groups.get(name) is some(group) and group.has(target)
  }
}
