// The sources, holds, types and checks that the tests share.
import json { Json }
import ranked { Decision, Hold, Source, Status }

pub const schedule = Source { name: "schedule", priority: 10 }
pub const automation = Source { name: "automation", priority: 20 }
pub const ann = Source { name: "Ann", priority: 30 }
pub const bob = Source { name: "Bob", priority: 30 }
pub const warden = Source { name: "warden", priority: 31 }
pub const saver = Source { name: "saver", priority: 40 }
pub const panel = Source { name: "panel", priority: 45 }
pub const safety = Source { name: "safety", priority: 90 }

// The usual hold, which only safety can break.
pub const ten_minutes = Hold<Int> { off: 0, priority: 50, min_on: 10m, min_off: 10m }

// This one tests the edges. Its two times differ, Ann is at its priority, and the warden is just
// above it.
pub const short_hold = Hold<Int> { off: 0, priority: 30, min_on: 5m, min_off: 3m }

pub type Celsius = Decimal(2)

pub data Color { hue: u8, level: F64 }
pub Color is Ordered
pub Color is Json

pub fn minute(count: Int) -> Moment { Moment.epoch() + count * 1m }

pub fn statuses(decision: Decision<Int>) -> List<(Source, Status)> {
  decision.standings.map(standing => (standing.command.source, standing.status))
}

// `held_until` is a minute. Leave it out to expect that no switch is waiting.
pub fn expect_level(decision: Decision<Int>, value: Int, held_until: Int? = none) {
  expect (decision.value, decision.held_until) == (value, held_until.map(minute))
}
