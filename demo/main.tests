import system { FakeLog, FakeStdout }

test "the valves open and close as the story says" {
  var stdout = FakeStdout.new()
  code = with Console = edit stdout, Log = FakeLog.new() { main() }
  expect code == 0
  printed = stdout.out.utf8_lossy()
  expect values_of(printed, "ferns") == "50 50 0 0 0 0 0"
  expect values_of(printed, "tomatoes") == "80 80 80 0 0 80 0"
  expect printed.contains("tomatoes: 0, held until 2027-06-01T18:30:00.000Z\n")
}

fn values_of(printed: Str, name: Str) -> Text {
  var values = List<Text>()
  for line in printed.lines() {
    if line.strip_prefix("{name}: ") is some(rest) { values.push(rest.cut(',').0) }
  }

  values.join(" ")
}
