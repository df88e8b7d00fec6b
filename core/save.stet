// What's kept of a board through a restart, and how it's written as text. A save is one line: a
// header, a space, and JSON.
import crc
import json { Json }
import ./commands { Choice, Command }

// Callers keep this through an update, so its fields' names, and those of the types inside it, are
// part of the format.
pub data Save<V: Ordered + Copy + Owned> { targets: Map<Text, SavedTarget<V>> }

Save<V: Ordered + Copy + Owned + Json> is Json { is_saved = true }

// The fields of a Target that aren't part of its set-up.
pub data SavedTarget<V: Ordered + Copy + Owned> {
  commands: List<Command<V>>,
  applied: Choice<V>,
  hold_ends: Moment?,
}

pub fn write_save<V: Ordered + Copy + Owned + Json>(save: Save<V>) -> Text {
  body = json.encode(save)
  "{header_for(body)} {body}"
}

// The format's version, and the body's size and checksum. A CRC-32 shows any change within four
// bytes. So one changed character always shows: in the size if it has another width, or else here.
fn header_for(body: Str) -> Text { "ranked/1/{body.size}/{crc.crc32(0, body).hex(8)}" }
