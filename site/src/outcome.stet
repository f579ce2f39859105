// All that comes of one move, to report after it or to forecast before it.
import ./house { House }
import ./move { Move, can_make }
import ./plan { Jack }
import ./settle { Beat, harm_is_named, play_out, settled }
import ./wording { capitalized, deed }

pub type Outcome { before: House, move: Move, beats: List<Beat> }
  // A forecast or a report is never of anything but the real move.
  claim can_make(@before, @move)
    and play_out(@before, @move) returns _
    and identical(@beats, play_out(@before, @move))

pub fn Outcome.of(before: House, move: Move) -> Outcome? {
  claim (result is none) == not can_make(before, move)
  claim if result is some(outcome) { identical(outcome.before, before) and outcome.move == move }

  if not can_make(before, move) { return none }
  Outcome { before, move, beats: play_out(before, move) }
}

pub fn Outcome.after(self) -> read House {
  claim identical(result, settled(@before, @move))

  @beats[@beats.size - 1].house
}

pub fn Outcome.notches_sunk(self, jack: Jack) -> Int {
  claim result
    == @before.heights[jack] + @move.rise_at(jack) - settled(@before, @move).heights[jack]

  @beats[0].house.heights[jack] - @after().heights[jack]
}

pub fn Outcome.cracks_wall(self, wall: Size) -> Bool {
  @after().cracks[wall] and not @before.cracks[wall]
}

pub fn Outcome.does_harm(self) -> Bool {
  // A move is shown as harmful just if it cracks a wall or sinks a footing.
  spec last = @beats[@beats.size - 1].house
  claim result == (last.cracks != @before.cracks or last.heights != @beats[0].house.heights)

  proof harm_is_named(@beats)
  @beats.any(beat => beat.event is :sink | :crack)
}

pub fn Outcome.report(self) -> Text {
  extent = match @move {
    :pump(_) | :let_down(_) => " a notch"
    :crib(jack) => " to bear {@after().strength(jack)} tonnes"
    :chock(piece) => " on {@before.plan.name_of(@before.jack_under(piece))}"
    :unchock(_) => ""
  }

  var clauses = ["{capitalized(deed(@before, @move))}{extent}"] + @mishaps()
  freed = @before.plan.walls.count(
    wall => @before.plan.has_door(wall) and @after().is_square(wall) and not @before.is_square(wall)
  )
  if freed == 1 { clauses.push("a door swings free") }
  if freed > 1 { clauses.push("{freed} doors swing free") }
  "{listed(clauses)}."
}

pub fn Outcome.forecast(self) -> Text {
  mishaps = @mishaps()

  // Where a jack can be let down, sinking isn't mentioned unless a footing really sinks.
  calm = if @before.plan.has_cart() {
    "nothing else moves or cracks"
  } else {
    "nothing rolls, sinks or cracks"
  }

  "If {deed(@before, @move)}, {if mishaps.is_empty() { calm } else { listed(mishaps) }}."
}

// A clause for each roll, crack and sinking, in the order that they happen.
fn Outcome.mishaps(self) -> List<Text> {
  plan = @before.plan
  var clauses = List<Text>()
  for i in 1..@beats.size {
    (was, now) = (@beats[i - 1].house, @beats[i].house)
    for index, piece in plan.pieces {
      if now.corners[index] == was.corners[index] { continue }
      clauses.push("the {piece.kind.label} rolls to {plan.name_of(now.jack_under(index))}")
    }

    for index, wall in plan.walls {
      if now.cracks[index] == was.cracks[index] { continue }
      clauses.push("wall {plan.name_of(wall.from)}–{plan.name_of(wall.to)} cracks")
    }

    // A footing that sinks several notches is mentioned once, with the load that began it.
    for jack, load in was.loads() {
      if now.heights[jack] == was.heights[jack] { continue }
      if was.heights[jack] != @beats[0].house.heights[jack] { continue }
      notches = @notches_sunk(jack).with_noun("notch", "notches")
      clauses.push("{plan.name_of(jack)} sinks {notches} under {load} tonnes")
    }
  }

  clauses
}

fn listed(clauses: [Text]) -> Text {
  last = clauses.size - 1
  if last == 0 { clauses[0] } else { "{clauses[..last].join(", ")} and {clauses[last]}" }
}
