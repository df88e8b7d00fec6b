// A set of named targets that are commanded and decided together.
import ./commands { Demand, Source }
import ./decision { Decision, earlier }
import ./hold { Hold }
import ./refusal { Refusal }
import ./target { Target }

pub type Board<V: Ordered + Copy + Owned> { targets: Map<Text, Target<V>> }

pub data Report<V: Ordered + Copy + Owned> {
  decisions: Map<Text, Decision<V>>,  // One for each target, in the order that they were added.
  next_change: Moment?,               // The earliest of the decisions' next changes.
}

pub fn Board.new() -> Board<V> { Board { targets: Map() } }

// Adds a target, which takes the fallback value when nobody commands one.
pub fn Board.add_target(edit self, name: Str, fallback: V, hold: Hold<V>? = none) fails Refusal {
  if @targets.has(name) { fail :name_taken(name) }
  @targets[name] = Target.new(fallback, hold)
}

// Writes a source's command, in place of any that it had. It expires at `until`, if that's given.
pub fn Board.write(edit self, name: Str, source: Source, demand: Demand<V>, until: Moment? = none)
    fails Refusal {
  edit target = @targets.get(name) else fail :unknown_name(name)
  target.write(source, demand, until)
}

// Withdraws a source's command, if it has one.
pub fn Board.release(edit self, name: Str, source: Source) fails Refusal {
  edit target = @targets.get(name) else fail :unknown_name(name)
  target.release(source)
}

// Withdraws all of a source's commands, as when it shuts down.
pub fn Board.release_everywhere(edit self, source: Source) {
  for _, edit target in @targets { target.release(source) }
}

// Returns every target's effective value at this moment, which the caller is expected to apply.
// Call it after writing or releasing, and again at the report's `next_change`.
pub fn Board.decide(edit self, now: Moment) -> Report<V> {
  var report = Report<V> { decisions: Map(), next_change: none }
  for name, edit target in @targets {
    decision = target.decide(now)
    report.next_change = earlier(report.next_change, decision.next_change)
    report.decisions[name] = decision
  }

  report
}
