// What the player can have in hand, which decides what a click on a jack asks for.
import ./move { Move }

pub table Tool | label: Str | purpose: Str {
  pump         | "Pump"     | "pump it"
  let_down     | "Let down" | "let it down"
  crib         | "Crib"     | "crib it"
}

pub fn tool_for(move: Move) -> Tool? {
  match move {
    :pump(_) => Tool.pump
    :let_down(_) => Tool.let_down
    :crib(_) => Tool.crib
    :chock(_) | :unchock(_) => none
  }
}
