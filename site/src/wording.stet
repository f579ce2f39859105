// The words for each move.
import ./house { House }
import ./move { Move }

// What to tell the crew, as in "let A1 down".
pub fn order(house: House, move: Move) -> Text {
  name = subject(house, move)
  match move {
    :pump(_) => "pump {name}"
    :let_down(_) => "let {name} down"
    :crib(_) => "crib {name}"
    :chock(_) => "chock {name}"
    :unchock(_) => "pull {name}'s chock"
  }
}

// What the move itself does, as in "A1 is let down".
pub fn deed(house: House, move: Move) -> Text {
  name = subject(house, move)
  match move {
    :pump(_) => "{name} goes up"
    :let_down(_) => "{name} is let down"
    :crib(_) => "{name} is cribbed"
    :chock(_) => "{name} is chocked"
    :unchock(_) => "{name}'s chock is pulled"
  }
}

fn subject(house: House, move: Move) -> Text {
  match move {
    :pump(jack) | :let_down(jack) | :crib(jack) => house.plan.name_of(jack)
    :chock(piece) | :unchock(piece) => "the {house.plan.pieces[piece].kind.label}"
  }
}

pub fn capitalized(words: Str) -> Text { "{words[..1].upper_ascii()}{words[1..]}" }
