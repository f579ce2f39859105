// Which move a click makes. On a jack that's up to the tool in hand, and a piece of furniture is
// always chocked or freed.
import ./house { House }
import ./move { Move }
import ./plan { Jack }

pub table Tool | label: Str | purpose: Str {
  pump         | "Pump"     | "pump it"
  let_down     | "Let down" | "let it down"
  crib         | "Crib"     | "crib it"
}

pub type Target = jack(Jack) | piece(Size)

pub fn Tool.move_at(self, house: House, target: Target) -> Move {
  match (target, self) {
    (:jack(jack), :pump) => :pump(jack)
    (:jack(jack), :let_down) => :let_down(jack)
    (:jack(jack), :crib) => :crib(jack)
    (:piece(piece), _) => if house.chocks.placed[piece] { :unchock(piece) } else { :chock(piece) }
  }
}

// The footing whose crib a click would take back, in place of making a move.
pub fn Tool.crib_at(self, house: House, target: Target) -> Jack? {
  if self == :crib and target is :jack(jack) and house.cribs.placed[jack] { jack } else { none }
}

pub fn tool_for(move: Move) -> Tool? {
  match move {
    :pump(_) => Tool.pump
    :let_down(_) => Tool.let_down
    :crib(_) => Tool.crib
    :chock(_) | :unchock(_) => none
  }
}
