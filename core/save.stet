// What's kept of a board through a restart, and how it's written as text. A save is one line: a
// header, a space, and JSON.
import crc
import json { Json }
import ./commands { Choice, Command, Source }
import ./refusal { Refusal, check_demand, check_value }
import ./rules { is_ranked }

// Callers keep this through an update, so its fields' names, and those of the types inside it, are
// part of the format.
pub data Save<V: Ordered + Copy + Owned> { targets: List<SavedTarget<V>> }

Save<V: Ordered + Copy + Owned + Json> is Json { is_saved = true }

// A target's name, and its fields that aren't part of its set-up.
pub data SavedTarget<V: Ordered + Copy + Owned> {
  name: Text,
  commands: List<Command<V>>,
  applied: Choice<V>,
  hold_ends: Moment?,
}

pub fn write_save<V: Ordered + Copy + Owned + Json>(save: Save<V>) -> Text {
  body = json.encode(save)
  "{header_for(body)} {body}"
}

pub fn read_save<V: Ordered + Copy + Owned + Json>(text: Str) -> Save<V>? {
  (header, rest) = text.cut(' ')
  body = try rest
  if header != header_for(body) { return none }
  save = try json.try_decode<Save<V>>(body)
  if is_read_exactly(save, body) and save.is_sound() { save } else { none }
}

// The JSON reader rounds a large whole number to fit a float, takes a quoted text for a number, and
// skips fields that it doesn't know. Writing its answer back shows any of those.
fn is_read_exactly<V: Ordered + Copy + Owned + Json>(save: Save<V>, body: Str) -> Bool {
  written = json.encode(save)
  if written == body { return true }
  (json.normalize(written) == json.normalize(body)) catch _ { false }  // 21.5 is 21.50.
}

// Anyone can work out a checksum, so a text that has the right one may still hold anything.
fn Save.is_sound(self) -> Bool {
  var names = Set<Text>()
  for target in @targets {
    if names.has(target.name) or not target.is_sound() { return false }
    names.add(target.name)
  }

  true
}

fn SavedTarget.is_sound(self) -> Bool {
  check_value(@applied.value) catch _ { return false }
  var sources = Set<Source>()
  for at, command in @commands {
    check_demand(command.demand) catch _ { return false }
    if at > 0 and command.source.priority < @commands[at - 1].source.priority { return false }
    if sources.has(command.source) { return false }
    sources.add(command.source)
  }

  true
}

// The format's version, and the body's size and checksum. A CRC-32 shows any change within four
// bytes. So one changed character always shows: in the size if it has another width, or else here.
fn header_for(body: Str) -> Text { "ranked/1/{body.size}/{crc.crc32(0, body).hex(8)}" }
