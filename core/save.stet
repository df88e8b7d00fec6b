// What's kept of a board through a restart, and how it's written as text. A save is one line: a
// header, a space, and JSON.
import crc
import json { Json }
import ./commands { Choice, Command, Demand, Source }
import ./refusal { check_demand, check_value }
import ./rules { is_ranked }

// Each value is held as the text of its own JSON. If this were generic, `stet add` couldn't prove
// the JSON library's guards for an unknown type of value, and would fail.
data Save { targets: List<SavedTarget<Text>> }

Save is Json { is_saved = true }

// A target's name, and its fields that aren't part of its set-up. The names of these fields, and of
// those inside them, are part of the format.
pub data SavedTarget<V: Ordered + Copy + Owned> {
  name: Text,
  commands: List<Command<V>>,
  applied: Choice<V>,
  hold_ends: Moment?,
}

pub fn write_save<V: Ordered + Copy + Owned + Json>(targets: [SavedTarget<V>]) -> Text {
  claim if is_exact<V>() and are_valid(targets) {
    read_save<V>(result) is some(saves) and identical(saves[..], targets)
  }

  with_header(json.encode(Save { targets: targets.map(target => write_target(target)) }))
}

pub fn read_save<V: Ordered + Copy + Owned + Json>(text: Str) -> List<SavedTarget<V>>? {
  claim if result is some(saves) { are_valid(saves) }

  body = try body_of(text)
  save = json.decode_saved<Save>(body) catch _ { return none }
  targets = try read_targets<V>(save.targets)
  if all_pass_checks(targets) { targets } else { none }
}

fn read_targets<V: Ordered + Copy + Owned + Json>(
  written: [SavedTarget<Text>],
) -> List<SavedTarget<V>>? {
  claim every meant: List<SavedTarget<V>> {
    if meant.size == written.size and every i, one in written { means_target(one, meant[i]) } {
      identical(result, some(meant))
    }
  }

  var targets = List<SavedTarget<V>>()
  for at, target in written {
    invariant targets.size == at and every i in 0..at {
      every meant: SavedTarget<V> {
        if means_target(written[i], meant) { identical(targets[i], meant) }
      }
    }

    targets.push(try read_target<V>(target))
  }

  targets
}

fn write_target<V: Ordered + Copy + Owned + Json>(target: SavedTarget<V>) -> SavedTarget<Text> {
  claim if is_exact<V>() { means_target(result, target) }

  commands = target.commands.map(command => write_command(command))
  applied = Choice { value: write_value(target.applied.value), winner: target.applied.winner }
  SavedTarget { name: target.name, commands, applied, hold_ends: target.hold_ends }
}

fn read_target<V: Ordered + Copy + Owned + Json>(written: SavedTarget<Text>) -> SavedTarget<V>? {
  claim every meant: SavedTarget<V> {
    if means_target(written, meant) { identical(result, some(meant)) }
  }

  var commands = List<Command<V>>()
  for command in written.commands { commands.push(try read_command<V>(command)) }
  value = try read_value<V>(written.applied.value)
  applied = Choice { value, winner: written.applied.winner }
  SavedTarget { name: written.name, commands, applied, hold_ends: written.hold_ends }
}

fn write_command<V: Ordered + Copy + Owned + Json>(command: Command<V>) -> Command<Text> {
  claim if is_exact<V>() { means_command(result, command) }

  demand: Demand<Text> = match command.demand {
    :value(value) => :value(write_value(value))
    :range(low, high) => :range(write_value(low), write_value(high))
  }

  Command { source: command.source, demand, until: command.until }
}

fn read_command<V: Ordered + Copy + Owned + Json>(written: Command<Text>) -> Command<V>? {
  claim every meant: Command<V> {
    if means_command(written, meant) { identical(result, some(meant)) }
  }

  demand: Demand<V> = match written.demand {
    :value(value) => :value(try read_value<V>(value))
    :range(low, high) => :range(try read_value<V>(low), try read_value<V>(high))
  }

  Command { source: written.source, demand, until: written.until }
}

// `json.encode` doesn't compile for a type that contains itself.
fn write_value<V: Ordered + Copy + Owned + Json>(value: V) -> Text {
  json.encode_deep(value) catch _ { panic("a value is nested too deeply to be read back") }
}

// The JSON reader rounds a large whole number to fit a float, and takes a quoted text for a number.
// Writing its answer back shows either.
fn read_value<V: Ordered + Copy + Owned + Json>(written: Str) -> V? {
  value = try json.try_decode<V>(written)
  rewritten = json.encode_deep(value) catch _ { return none }
  if is_same_json(rewritten, written) { value } else { none }
}

// A number may be spelled in two ways, such as 21.5 and 21.50.
fn is_same_json(a: Str, b: Str) -> Bool {
  a == b or ((json.normalize(a) == json.normalize(b)) catch _ { false })
}

// Anyone can work out a checksum, so a text that has the right one may still hold anything.
fn all_pass_checks<V: Ordered + Copy + Owned>(targets: [SavedTarget<V>]) -> Bool {
  claim result == are_valid(targets)

  var names = Set<Text>()
  for at, target in targets {
    invariant every name: Text {
      names.has(name) == any i in 0..at { targets[i].name == name }
    }

    invariant are_valid(targets[..at])

    if names.has(target.name) or not target.passes_checks() { return false }
    names.add(target.name)
  }

  true
}

fn SavedTarget.passes_checks(self) -> Bool {
  claim result == @is_valid()

  check_value(@applied.value) catch _ { return false }
  var sources = Set<Source>()
  for at, command in @commands {
    invariant is_ranked(@commands[..at])
    invariant every source: Source {
      sources.has(source) == any i in 0..at { @commands[i].source == source }
    }

    check_demand(command.demand) catch _ { return false }
    if at > 0 and command.source.priority < @commands[at - 1].source.priority { return false }
    if sources.has(command.source) { return false }
    sources.add(command.source)
  }

  true
}

fn with_header(body: Str) -> Text {
  claim body_of(result) == body

  "{header_for(body)} {body}"
}

// What follows the header, or none if the header isn't the right one for it.
fn body_of(text: Str) -> Str? {
  (header, rest) = text.cut(' ')
  body = try rest
  if header == header_for(body) { body } else { none }
}

// The format's version, and the body's size and checksum. A CRC-32 shows any change within four
// bytes. So one changed character always shows: in the size if it has another width, or else here.
fn header_for(body: Str) -> Text {
  claim not result.has(' ')

  "ranked/1/{body.size}/{crc.crc32(0, body).hex(8)}"
}

// Every value of this type reads back as it was, and none is a NaN.
pub spec fn is_exact<V: Ordered + Copy + Owned + Json>() -> Bool {
  every value: V {
    value == value and if write_value(value) returns written { means_value(written, value) }
  }
}

spec fn means_value<V: Ordered + Copy + Owned + Json>(written: Str, value: V) -> Bool {
  if read_value<V>(written) returns answer { identical(answer, some(value)) }
}

spec fn means_command<V: Ordered + Copy + Owned + Json>(
  written: Command<Text>,
  command: Command<V>,
) -> Bool {
  written.source == command.source and written.until == command.until and match command.demand {
    :value(value) => written.demand is :value(text) and means_value(text, value)
    :range(low, high) =>
      written.demand is :range(from, to) and means_value(from, low) and means_value(to, high)
  }
}

spec fn means_target<V: Ordered + Copy + Owned + Json>(
  written: SavedTarget<Text>,
  target: SavedTarget<V>,
) -> Bool {
  written.name == target.name
    and written.hold_ends == target.hold_ends
    and written.applied.winner == target.applied.winner
    and means_value(written.applied.value, target.applied.value)
    and written.commands.size == target.commands.size
    and every i, command in target.commands { means_command(written.commands[i], command) }
}

// What `all_pass_checks` has to test: each target is valid, and no two have the same name.
spec fn are_valid<V: Ordered + Copy + Owned>(targets: [SavedTarget<V>]) -> Bool {
  every i, target in targets {
    target.is_valid() and every j in 0..i { targets[j].name != target.name }
  }
}

// The level isn't a NaN, and the commands are as writes could have left them.
spec fn SavedTarget.is_valid(self) -> Bool {
  @applied.value == @applied.value and is_ranked(@commands)
}
