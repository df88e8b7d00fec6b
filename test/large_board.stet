// Saves and restores a board of 100,000 targets with 16 commands each, and extends one on each.
import ranked { Board, Hold, Source }

const target_count = 100_000

fn new_board() -> Board<Int> {
  var board = Board<Int>.new()
  for number in 0..target_count {
    board.add_target("pump {number}", 0, Hold { off: 0, priority: 50, min_on: 10m })
  }

  board
}

// The source loses its tie, so it only wins once the others have expired.
fn can_extend_all(take board: Board<Int>, start: Moment) -> Bool {
  source = Source { name: "source 14", priority: 7 }
  board.add_group("all", List.filled_by(target_count, number => "pump {number}"))
  began = Clock.monotonic()
  names = board.extend("all", source, start + 1m, 10m)
  Console.print("{names.size} commands extended in {Clock.monotonic() - began}")
  names.size == target_count and board.decide(start + 6m).decisions.all((_, decision) => {
    decision.winner == source and decision.next_change == start + 11m
  })
}

fn main() -> u8 {
  start = Moment.epoch()
  var saved = new_board()
  for number in 0..target_count {
    for rank in 0..16 {
      source = Source { name: "source {rank}", priority: rank / 2 }
      saved.write("pump {number}", source, :value(number + rank), until: start + 5m)
    }
  }

  _ = saved.decide(start)
  var restored = new_board()
  began = Clock.monotonic()
  text = saved.save()
  written = Clock.monotonic()
  skipped = restored.restore(text)
  Console.print(
    "{text.size} bytes: saved in {written - began}, restored in {Clock.monotonic() - written}"
  )

  if not can_extend_all(restored, start) { return 1 }

  // The commands stand at the first of these, and only the holds do at the second.
  for now in [start + 1m, start + 6m] {
    if restored.decide(now) != saved.decide(now) { return 1 }
  }

  if skipped.is_empty() { 0 } else { 1 }
}
