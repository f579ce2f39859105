// The words for each move, and for taking a crib back.
import ./house { House }
import ./move { Move }
import ./plan { Jack }

// What to tell the crew, as in "let A1 down".
pub fn order(house: House, move: Move) -> Text {
  name = subject(house, move)
  match move {
    :pump(_) => "pump {name}"
    :let_down(_) => "let {name} down"
    :crib(_) => "crib {name}"
    :chock(_) => "chock {name}"
    :unchock(_) => "pull {name}'s chock"
  }
}

// What the move itself does, as in "A1 is let down".
pub fn deed(house: House, move: Move) -> Text {
  name = subject(house, move)
  match move {
    :pump(_) => "{name} goes up"
    :let_down(_) => "{name} is let down"
    :crib(_) => "{name} is cribbed"
    :chock(_) => "{name} is chocked"
    :unchock(_) => "{name}'s chock is pulled"
  }
}

pub fn crib_back_order(house: House, jack: Jack) -> Text {
  "take back {house.plan.name_of(jack)}'s crib"
}

pub fn crib_back_forecast(house: House, jack: Jack) -> Text {
  "If {crib_back_deed(house, jack)}, {crib_back_effect(house, jack)}."
}

pub fn crib_back_report(house: House, jack: Jack) -> Text {
  "{crib_back_deed(house, jack)}, so {crib_back_effect(house, jack)}."
}

fn crib_back_deed(house: House, jack: Jack) -> Text {
  "{house.plan.name_of(jack)}'s crib is taken back to the cart"
}

fn crib_back_effect(house: House, jack: Jack) -> Text {
  "laying it no longer counts and {house.plan.name_of(jack)} bears {house.plan.strengths[jack]} tonnes"
}

// What a move is made on, as in "A1" or "the piano".
pub fn subject(house: House, move: Move) -> Text {
  match move {
    :pump(jack) | :let_down(jack) | :crib(jack) => house.plan.name_of(jack)
    :chock(piece) | :unchock(piece) => "the {house.plan.pieces[piece].kind.label}"
  }
}

pub fn capitalized(words: Str) -> Text { "{words[..1].upper_ascii()}{words[1..]}" }

// As in "2 moves". A house with no cart has only pumps to count.
pub fn count_of_moves(house: House, count: Int) -> Text {
  if house.plan.has_cart() {
    count.with_noun("move", "moves")
  } else {
    count.with_noun("pump", "pumps")
  }
}
