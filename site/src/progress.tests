import ./helpers { cottage, job_at }
import ./job { Job }
import ./plan { Cart }

fn attempt_at(id: Str, pumps: [Jack]) -> Attempt { job_at(id).replay(as_pumps(pumps)) }

// Browsers hold this text already, so it has to go on meaning the same.
const saved_text = `{"stars":{"tilt-cottage":3},"unfinished":{"bog-end":[2]}}`

test "leveling one house clears its own pumps, and keeps those in another" {
  var progress = Progress {}
  progress.record(attempt_at("bog-end", [2]))
  progress.record(attempt_at("tilt-cottage", [2, 5, 1, 4, 2]))
  expect progress.moves_for("tilt-cottage") == as_pumps([2, 5, 1, 4, 2])
  progress.record(attempt_at("tilt-cottage", [2, 5, 1, 4, 2, 5]))
  expect json.encode(progress)
    == `{"stars":{"tilt-cottage":3},"unfinished":{"bog-end":[2]},"mixed":{}}`
  expect json.decode<Progress>(saved_text) == progress
}

const with_cart = Job {
  id: "test",
  title: "Test",
  brief: "",
  paint: :sage,
  start: cottage([3, 3, 4, 3, 3, 3], cart: Cart { chocks: 1, cribs: 1 }),
  solution: [:let_down(2)],
}

const every_kind: List<Move> = [:pump(0), :chock(0), :crib(3), :unchock(0), :let_down(0)]

// Browsers hold this text too.
const mixed_text = `{"stars":{},"unfinished":{},"mixed":{"test":[{"pump":0},{"chock":0},{"crib":3},{"unchock":0},{"let_down":0}]}}`

test "every kind of move is saved, and leaves nothing behind once it's taken back" {
  var progress = Progress {}
  progress.record(with_cart.replay(every_kind[..1]))
  progress.record(with_cart.replay(every_kind))
  expect json.encode(progress) == mixed_text
  expect json.decode<Progress>(mixed_text).moves_for("test") == every_kind

  progress.record(with_cart.replay(every_kind[..1]))
  expect progress.moves_for("test") == [:pump(0)] and progress.mixed.is_empty()
}
