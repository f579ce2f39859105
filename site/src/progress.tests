import ./street

fn attempt_at(id: Str, pumps: [Jack]) -> Attempt {
  (street.job_named(id) else panic("no such job")).replay(as_pumps(pumps))
}

// Browsers hold this text already, so it has to go on meaning the same.
const saved_text = `{"stars":{"tilt-cottage":3},"unfinished":{"bog-end":[2]}}`

test "leveling one house clears its own pumps, and keeps those in another" {
  var progress = Progress {}
  progress.record(attempt_at("bog-end", [2]))
  progress.record(attempt_at("tilt-cottage", [2, 5, 1, 4, 2]))
  expect progress.moves_for("tilt-cottage") == as_pumps([2, 5, 1, 4, 2])
  progress.record(attempt_at("tilt-cottage", [2, 5, 1, 4, 2, 5]))
  expect json.encode(progress) == saved_text
  expect json.decode<Progress>(saved_text) == progress
}
