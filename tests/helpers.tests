import ranked { Decision, Hold, Source, Status }

pub const schedule = Source { name: "schedule", priority: 10 }
pub const automation = Source { name: "automation", priority: 20 }
pub const ann = Source { name: "Ann", priority: 30 }
pub const bob = Source { name: "Bob", priority: 30 }
pub const safety = Source { name: "safety", priority: 31 }

// Of the sources above, only safety can break this.
pub const pump_hold = Hold<Int> { off: 0, priority: 30, min_on: 5m, min_off: 3m }

pub fn minute(count: Int) -> Moment { Moment.epoch() + count * 1m }

pub fn statuses(decision: Decision<Int>) -> List<(Source, Status)> {
  decision.standings.map(standing => (standing.command.source, standing.status))
}
