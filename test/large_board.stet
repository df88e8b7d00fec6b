// Saves and restores a board of 100,000 targets with 16 commands each.
import ranked { Board, Hold, Source }

const target_count = 100_000

fn new_board() -> Board<Int> {
  var board = Board<Int>.new()
  for number in 0..target_count {
    board.add_target("pump {number}", 0, Hold { off: 0, priority: 50, min_on: 10m })
  }

  board
}

fn main() -> u8 {
  start = Moment.epoch()
  var saved = new_board()
  for number in 0..target_count {
    for rank in 0..16 {
      source = Source { name: "source {rank}", priority: rank / 2 }
      saved.write("pump {number}", source, :value(number + rank), until: start + 5m)
    }
  }

  _ = saved.decide(start)
  var restored = new_board()
  began = Clock.monotonic()
  text = saved.save()
  written = Clock.monotonic()
  skipped = restored.restore(text)
  Console.print(
    "{text.size} bytes: saved in {written - began}, restored in {Clock.monotonic() - written}"
  )

  // The commands stand at the first of these, and only the holds do at the second.
  for now in [start + 1m, start + 6m] {
    if restored.decide(now) != saved.decide(now) { return 1 }
  }

  if skipped.is_empty() { 0 } else { 1 }
}
