// What one move sets off: walls crack, furniture rolls and footings sink, until the house comes to
// rest.
import ./house { House, bedrock, load_on }
import ./move { Move, begin, can_make, is_begun }
import ./plan { Corner, Wall }

pub type Event = move(Move) | crack | roll | sink

// One thing that happened, and the house as that left it.
pub data Beat { event: Event, house: House }

// Makes a move, and returns all that happens, in order. The last beat is at rest.
pub fn play_out(before: House, move: Move) -> List<Beat> {
  require can_make(before, move)
  claim terminates
  claim never panics
  claim result.size > 0 and is_begun(before, move, result[0].house)
  claim is_lawful_run(result)
  claim result[0].event == :move(move) and is_in_order(result)
  claim is_at_rest(result[result.size - 1].house)
  claim every beat in result { identical(beat.house.plan, before.plan) }

  // A wall ends up cracked just if it was already, or was past its limit at any moment.
  claim every index, wall in before.plan.walls {
    result[result.size - 1].house.cracks[index]
      == (before.cracks[index] or any beat in result { is_strained(beat.house, wall) })
  }

  settle(Beat { event: :move(move), house: begin(before, move) })
}

// The first beat, and all that follows from it.
fn settle(first: Beat) -> List<Beat> {
  claim terminates
  claim never panics
  claim result.size > 0 and identical(result[0], first)
  claim is_lawful_run(result) and is_in_order(result)
  claim is_at_rest(result[result.size - 1].house)
  claim every beat in result { identical(beat.house.plan, first.house.plan) }
  claim every index, wall in first.house.plan.walls {
    result[result.size - 1].house.cracks[index]
      == (first.house.cracks[index] or any beat in result { is_strained(beat.house, wall) })
  }

  var house = first.house
  var beats: List<Beat> = [first]

  // Furniture rolls before the ground gives way, so a move that tips a piano off a footing spares
  // that footing.
  loop {
    decreases house.heights.sum()
    invariant beats.size > 0 and identical(beats[beats.size - 1].house, house)
    invariant identical(beats[0], first) and is_lawful_run(beats) and is_in_order(beats)
    invariant every beat in beats { identical(beat.house.plan, first.house.plan) }
    invariant every index, wall in first.house.plan.walls {
      (house.cracks[index] or is_strained(house, wall))
        == (first.house.cracks[index] or any beat in beats { is_strained(beat.house, wall) })
    }

    cracked = with_walls_cracked(house)
    if cracked.cracks != house.cracks { beats.push(Beat { event: :crack, house: cracked }) }
    prove is_in_order(beats)
    rolled = with_furniture_rolled(cracked)
    if rolled.corners != cracked.corners { beats.push(Beat { event: :roll, house: rolled }) }
    prove is_in_order(beats)
    house = with_footings_sunk(rolled)
    if house.heights == rolled.heights { return beats }
    prove is_next(rolled, :sink, house)
    prove is_next(beats[beats.size - 1].house, :sink, house)
    beats.push(Beat { event: :sink, house })
    prove is_in_order(beats)
  }
}

// The house once it has come to rest after a move.
pub fn settled(before: House, move: Move) -> House {
  require can_make(before, move)
  claim terminates
  claim never panics
  claim identical(result, play_out(before, move)[play_out(before, move).size - 1].house)

  beats = play_out(before, move)
  beats[beats.size - 1].house
}

fn with_walls_cracked(house: House) -> House {
  claim is_lawful(house, result) and strained_walls_are_cracked(result)
  claim identical(result, House { ..house, cracks: result.cracks })
  claim result.cracks == house.cracks or is_next(house, :crack, result)

  cracks = List.filled_by(house.cracks.size, index => {
    wall = house.plan.walls[index]
    house.cracks[index] or house.slope(wall).abs() > wall.limit
  })

  House { ..house, cracks }
}

fn with_furniture_rolled(house: House) -> House {
  proved require strained_walls_are_cracked(house)
  claim is_lawful(house, result) and loose_furniture_is_lowest(result)
  claim identical(result, House { ..house, corners: result.corners })
  claim result.corners == house.corners or is_next(house, :roll, result)

  House {
    ..house,
    corners: List.filled_by(house.corners.size, piece => lowest_corner(house, piece)),
  }
}

// All the overloaded footings sink together, so the order of the jacks doesn't matter.
fn with_footings_sunk(house: House) -> House {
  proved require strained_walls_are_cracked(house) and loose_furniture_is_lowest(house)
  claim is_lawful(house, result)
  claim identical(result, House { ..house, heights: result.heights })
  claim result.heights == house.heights or is_next(house, :sink, result)
  claim if result.heights == house.heights {
    footings_hold(house)
  } else {
    result.heights.sum() < house.heights.sum()
  }

  var heights = house.heights
  for jack, load in house.loads() {
    // The crib's share comes off the load, since adding it to a strength could overflow.
    on_soil = load - house.added_strength(jack)
    if on_soil > house.plan.strengths[jack] and heights[jack] > bedrock { heights[jack] -= 1 }
  }

  House { ..house, heights }
}

// A piece stays put if it's chocked, or no corner of its room is lower. If several are the lowest,
// it takes the first of them that it comes to, going clockwise.
fn lowest_corner(house: House, piece: Size) -> Corner {
  require piece < house.corners.size

  if house.chocks.placed[piece] { return house.corners[piece] }
  jacks = house.plan.pieces[piece].jacks
  var lowest = house.corners[piece]
  for turn in 1..4 {
    corner = (house.corners[piece] + turn) % 4
    if house.heights[jacks[corner]] < house.heights[jacks[lowest]] { lowest = corner }
  }

  lowest
}

// The rest of this file states the rules that `play_out` is proved to keep.

spec fn is_lawful_run(beats: [Beat]) -> Bool {
  every i in 1..beats.size { is_lawful(beats[i - 1].house, beats[i].house) }
}

// What a house may do by itself, from one moment to the next.
spec fn is_lawful(before: House, after: House) -> Bool {
  identical(after.plan, before.plan)
    and after.chocks == before.chocks
    and after.cribs == before.cribs
    and only_overloaded_footings_sink(before, after)
    and only_strained_walls_crack(before, after)
    and only_loose_furniture_rolls_downhill(before, after)
}

spec fn only_overloaded_footings_sink(before: House, after: House) -> Bool {
  every jack in 0..before.heights.size {
    after.heights[jack] == before.heights[jack]
      or (after.heights[jack] == before.heights[jack] - 1 and is_overloaded(before, jack))
  }
}

// A crack never heals, either.
spec fn only_strained_walls_crack(before: House, after: House) -> Bool {
  every index, wall in before.plan.walls {
    after.cracks[index] == before.cracks[index]
      or (after.cracks[index] and is_strained(before, wall))
  }
}

spec fn only_loose_furniture_rolls_downhill(before: House, after: House) -> Bool {
  every index, piece in before.plan.pieces {
    after.corners[index] == before.corners[index]
      or (not before.chocks.placed[index]
        and before.heights[piece.jacks[after.corners[index]]]
          < before.heights[piece.jacks[before.corners[index]]])
  }
}

spec fn is_in_order(beats: [Beat]) -> Bool {
  every i in 1..beats.size { is_next(beats[i - 1].house, beats[i].event, beats[i].house) }
}

// Walls crack before furniture rolls, and furniture rolls before footings sink. Each beat changes
// something, does all that's due of its own kind, and does nothing else.
spec fn is_next(before: House, event: Event, after: House) -> Bool {
  opaque

  match event {
    :move(_) => false
    :crack => not strained_walls_are_cracked(before)
      and identical(after, House { ..before, cracks: after.cracks })
      and strained_walls_are_cracked(after)
    :roll => strained_walls_are_cracked(before)
      and not loose_furniture_is_lowest(before)
      and identical(after, House { ..before, corners: after.corners })
      and loose_furniture_is_lowest(after)
      and ties_go_clockwise(before, after)
    :sink => strained_walls_are_cracked(before)
      and loose_furniture_is_lowest(before)
      and not footings_hold(before)
      and identical(after, House { ..before, heights: after.heights })
      and overloaded_footings_all_sink(before, after)
  }
}

// Going clockwise from where a piece was, every corner before the one that it stops at is higher.
spec fn ties_go_clockwise(before: House, after: House) -> Bool {
  every index, piece in before.plan.pieces {
    (from, to) = (before.corners[index], after.corners[index])
    every passed in 0..4 {
      if turns_between(from, passed) < turns_between(from, to) {
        before.heights[piece.jacks[passed]] > before.heights[piece.jacks[to]]
      }
    }
  }
}

spec fn turns_between(from: Int, to: Int) -> Int {
  if to >= from { to - from } else { to - from + 4 }
}

spec fn overloaded_footings_all_sink(before: House, after: House) -> Bool {
  every jack, height in before.heights {
    if height > bedrock and is_overloaded(before, jack) { after.heights[jack] == height - 1 }
  }
}

// Nothing is left that should have cracked, rolled or sunk.
spec fn is_at_rest(house: House) -> Bool {
  strained_walls_are_cracked(house) and loose_furniture_is_lowest(house) and footings_hold(house)
}

spec fn footings_hold(house: House) -> Bool {
  every jack, height in house.heights { height == bedrock or not is_overloaded(house, jack) }
}

spec fn strained_walls_are_cracked(house: House) -> Bool {
  every index, wall in house.plan.walls { house.cracks[index] or not is_strained(house, wall) }
}

spec fn loose_furniture_is_lowest(house: House) -> Bool {
  every index, piece in house.plan.pieces {
    house.chocks.placed[index] or every jack in piece.jacks {
      house.heights[piece.jacks[house.corners[index]]] <= house.heights[jack]
    }
  }
}

spec fn is_overloaded(house: House, jack: Int) -> Bool {
  load_on(house, jack) > house.plan.strengths[jack] + (if house.cribs.placed[jack] { 3 } else { 0 })
}

spec fn is_strained(house: House, wall: Wall) -> Bool {
  house.heights[wall.from] - house.heights[wall.to] > wall.limit
    or house.heights[wall.to] - house.heights[wall.from] > wall.limit
}

// A run has a beat that's named for a crack or a sinking just if it ends with more cracked or sunk.
pub proof fn harm_is_named(beats: [Beat]) {
  require beats.size > 0
    and beats[0].event is :move(_)
    and is_lawful_run(beats)
    and is_in_order(beats)

  spec first = beats[0].house
  spec last = beats[beats.size - 1].house
  claim identical(last.plan, first.plan)
  claim every jack, height in first.heights { last.heights[jack] <= height }
  claim every index, is_cracked in first.cracks { last.cracks[index] or not is_cracked }
  claim beats.any(beat => beat.event is :sink | :crack)
    == (last.cracks != first.cracks or last.heights != first.heights)

  if beats.size > 1 { harm_is_named(beats[..beats.size - 1]) }
}

// At every moment of any move, a piece that's chocked is where it was. No chock comes out unless
// it's the one that's pulled, and no crib comes out at all.
pub proof fn chocks_and_cribs_hold(before: House, move: Move, at: Size) {
  require can_make(before, move) and play_out(before, move) returns _
  require at < play_out(before, move).size

  spec now = play_out(before, move)[at].house
  claim every piece, corner in before.corners {
    if now.chocks.placed[piece] { now.corners[piece] == corner }
  }

  claim every piece, was_chocked in before.chocks.placed {
    now.chocks.placed[piece] == (move == :chock(piece) or (was_chocked and move != :unchock(piece)))
  }

  claim every jack, was_cribbed in before.cribs.placed {
    now.cribs.placed[jack] == (was_cribbed or move == :crib(jack))
  }

  if at > 0 { chocks_and_cribs_hold(before, move, at - 1) }
}
