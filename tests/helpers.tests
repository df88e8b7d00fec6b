import ranked { Source }

pub const schedule = Source { name: "schedule", priority: 10 }
pub const automation = Source { name: "automation", priority: 20 }
pub const ann = Source { name: "Ann", priority: 30 }
pub const bob = Source { name: "Bob", priority: 30 }

pub fn minute(count: Int) -> Moment { Moment.epoch() + count * 1m }
