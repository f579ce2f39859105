import ./helpers { cottage }
import ./house { Height }
import ./plan { Cart, Jack }

fn pumped(house: House, jack: Jack) -> House { settled(house, :pump(jack)) }

fn events(house: House, jack: Jack) -> List<Event> {
  play_out(house, :pump(jack)).map(beat => beat.event)
}

test "a wall at its limit holds, and one notch more cracks it" {
  at_limit = pumped(cottage([2, 2, 3, 2, 2, 2]), 2)
  expect at_limit.crack_count() == 0
  expect events(at_limit, 2) == [:move(:pump(2)), :crack]
  expect pumped(at_limit, 2).cracks == [false, true, false, false, true, false, false]
}

test "a wall that's past its limit for a moment cracks, though its jack sinks straight back" {
  house = cottage([2, 2, 3, 2, 2, 2], strengths: [30, 30, 8, 30, 30, 30], limit: 1)
  expect events(house, 2) == [:move(:pump(2)), :crack, :sink]
  expect pumped(house, 2).heights == house.heights
  expect pumped(house, 2).cracks == [false, true, false, false, true, false, false]
}

test "a footing bears exactly its strength, and sinks under a tonne more" {
  expect events(cottage([2, 2, 2, 2, 2, 2], strengths: [30, 30, 8, 30, 30, 30]), 2)
    == [:move(:pump(2))]
  weaker = cottage([2, 2, 2, 2, 2, 2], strengths: [30, 30, 7, 30, 30, 30])
  expect events(weaker, 2) == [:move(:pump(2)), :sink]
  expect pumped(weaker, 2) == weaker
}

test "furniture stays put on a tie, and otherwise takes the first lowest corner clockwise" {
  expect pumped(cottage([2, 2, 2, 2, 1, 2]), 4).corners == [2]
  expect pumped(cottage([2, 2, 2, 2, 2, 2]), 4).corners == [3]
  expect pumped(cottage([2, 2, 2, 3, 2, 2]), 4).corners == [0]
  expect pumped(cottage([3, 2, 2, 3, 2, 2]), 4).corners == [1]
}

test "a lift that tips the piano off a soft footing spares it" {
  house = cottage([2, 2, 2, 2, 2, 2], strengths: [30, 30, 30, 30, 13, 30])
  expect events(house, 4) == [:move(:pump(4)), :roll]
}

test "a piano that rolls onto soft ground can sink it far enough to crack its walls" {
  house = cottage([3, 3, 3, 3, 3, 3], strengths: [30, 30, 30, 6, 30, 30], limit: 2)
  expect events(house, 4) == [:move(:pump(4)), :roll, :sink, :sink, :crack]
  expect pumped(house, 4).heights == [3, 3, 3, 1, 4, 3]
}

test "a footing stops at the bedrock, however much it carries" {
  house = cottage([2, 2, 2, 2, 2, 2], strengths: [30, 30, 30, 1, 30, 30], limit: 3)
  expect pumped(house, 4).heights == [2, 2, 2, 0, 3, 2]
}

test "a jack at the end of its travel can't be pumped, and nor can one that isn't there" {
  house = cottage([7, 6, 6, 6, 6, 6])
  expect not can_make(house, :pump(0))
    and can_make(house, :pump(5))
    and not can_make(house, :pump(6))
}

type Strength = Int where 4 <= it <= 16

test "each beat is named for what changed in it" (
  heights: [Height; 6],
  strengths: [Strength; 6],
  corner: Corner,
) {
  house =
    cottage(heights.map(it => it), piano_corner: corner, strengths: strengths.map(it => Int(it)))
  for jack in 0..6 {
    if not can_make(house, :pump(jack)) { continue }
    var before = house
    for beat in play_out(house, :pump(jack)) {
      rise = beat.house.heights.sum() - before.heights.sum()
      expect (rise > 0) == (beat.event == :move(:pump(jack)))
      expect (rise < 0) == (beat.event == :sink)
      expect (beat.house.cracks != before.cracks) == (beat.event == :crack)
      expect (beat.house.corners != before.corners) == (beat.event == :roll)
      before = beat.house
    }
  }
}

fn after(house: House, moves: [Move]) -> House {
  var now = copy house
  for move in moves { now = settled(now, move) }

  now
}

const full_cart = Cart { chocks: 1, cribs: 1 }

test "a jack is let down as far as 0, and only where there's a cart" {
  house = after(cottage([2, 2, 1, 2, 2, 2], cart: Cart {}), [:let_down(2)])
  expect house.heights == [2, 2, 0, 2, 2, 2]
  expect not can_make(house, :let_down(2)) and not can_make(house, :let_down(6))
  expect not can_make(cottage([2, 2, 1, 2, 2, 2]), :let_down(2))
}

test "a chocked piano weighs on its jack however the floor slopes, and rolls once it's freed" {
  house = after(cottage([2, 2, 2, 2, 2, 2], cart: full_cart), [:chock(0), :pump(4)])
  expect house.jack_under(0) == 4 and house.loads() == [6, 8, 6, 5, 16, 5]
  expect house.cart() == Cart { cribs: 1 } and not can_make(house, :chock(0))

  freed = after(house, [:unchock(0)])
  expect freed.jack_under(0) == 3 and freed.cart() == full_cart
  expect not can_make(freed, :unchock(0)) and not can_make(freed, :chock(1))
}

test "a cribbed footing bears three tonnes more, and keeps its crib if it sinks" {
  soft = cottage([2, 2, 2, 2, 2, 2], strengths: [30, 30, 6, 30, 30, 30], cart: Cart { cribs: 2 })
  house = after(soft, [:crib(2), :pump(2), :let_down(5)])
  expect house.heights[2] == 3 and house.loads()[2] == 9 and house.strength(2) == 9
  expect house.cart() == Cart { cribs: 1 } and not can_make(house, :crib(2))

  sunk = after(house, [:let_down(1)])
  expect sunk.heights[2] == 2 and sunk.strength(2) == 9
}
