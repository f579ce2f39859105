// What a click on a jack or a piece of furniture would do, or why it would be refused.
import ./house { House }
import ./move { Move, can_make }
import ./outcome { Outcome }
import ./plan { Jack }
import ./tool { Tool }
import ./wording { capitalized, crib_back_forecast, crib_back_order, order, subject }

pub type Target = jack(Jack) | piece(Size)

// What a click asks for. On a jack that's up to the tool in hand.
pub type Request = make(Move) | take_crib_back(Jack)

pub fn Request.at(target: Target, tool: Tool, house: House) -> Request {
  match (target, tool) {
    (:jack(jack), :pump) => :make(:pump(jack))
    (:jack(jack), :let_down) => :make(:let_down(jack))
    (:jack(jack), :crib) if house.cribs.placed[jack] => :take_crib_back(jack)
    (:jack(jack), :crib) => :make(:crib(jack))
    (:piece(piece), _) if house.chocks.placed[piece] => :make(:unchock(piece))
    (:piece(piece), _) => :make(:chock(piece))
  }
}

// A click that's ignored does nothing, and nothing is said about it.
pub type Answer = granted | refused(reason: Text) | ignored

// Whether a crib can be taken back depends on the moves so far, so the caller has to say.
pub fn Request.answer(self, house: House, can_take_back: fn(Jack) -> Bool) -> Answer {
  // A move is granted just when an attempt would take it.
  claim if self is :make(move) {
    (result is :granted) == (can_make(house, move) and not house.is_level())
  }

  match self {
    :make(_) if house.is_level() and house.plan.has_cart() =>
      :refused("The house is level, so it takes no more moves.")
    :make(move) if why_not(house, move) is some(reason) => :refused(reason)
    :make(_) if house.is_level() => :ignored
    :make(_) => :granted
    :take_crib_back(jack) if can_take_back(jack) => :granted
    :take_crib_back(_) if house.is_level() => :refused("The house is level, so its cribs stay in.")
    :take_crib_back(jack) =>
      :refused("{house.plan.name_of(jack)} would have sunk without its crib, so the crib stays in.")
  }
}

// Why the house can't take this move, if it can't.
fn why_not(house: House, move: Move) -> Text? {
  claim (result is none) == can_make(house, move)

  if can_make(house, move) { return none }
  name = capitalized(subject(house, move))
  match move {
    :pump(_) => "{name} won't go any higher."
    :let_down(_) => "{name} won't go any lower."
    :crib(jack) if not house.cribs.placed[jack] => "There's no crib on the cart."
    :chock(piece) if not house.chocks.placed[piece] => "There's no chock on the cart."

    // No click reaches these three, since `Request.at` asks for the opposite in each case.
    :crib(_) => "{name} already has a crib."
    :chock(_) => "{name} is already chocked."
    :unchock(_) => "{name} isn't chocked."
  }
}

// The name of a button that asks for this, as in "Let A1 down".
pub fn Request.label(self, house: House) -> Text {
  match self {
    :make(move) => capitalized(order(house, move))
    :take_crib_back(jack) => capitalized(crib_back_order(house, jack))
  }
}

// What the page says before a click. A move that would be made has an outcome to draw, too.
pub data Preview { words: Text, outcome: Outcome? = none }

// What would come of this, if it's granted.
pub fn Request.preview(self, house: House) -> Preview? {
  match self {
    :make(move) => Outcome.of(house, move).map(it => Preview { words: it.forecast(), outcome: it })
    :take_crib_back(jack) => Preview { words: crib_back_forecast(house, jack) }
  }
}
