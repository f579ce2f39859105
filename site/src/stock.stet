// A house's chocks, or its cribs: the places that have one, and how many are still on the cart.

pub type Stock {
  pub readonly placed: List<Bool>,
  pub readonly on_cart: Size,
  // How many the house came with.
  pub readonly supply: Size,
}
  // None is ever lost or made up.
  claim @placed.count(is_placed => is_placed) + @on_cart == @supply

pub fn Stock.new(places: Size, supply: Size) -> Stock {
  Stock { placed: List.filled(places, false), on_cart: supply, supply }
}

pub fn Stock.put_in(edit self, place: Size) {
  require @placed.get(place) == false and @on_cart > 0

  @placed[place] = true
  @on_cart -= 1
}

pub fn Stock.pull_out(edit self, place: Size) {
  require @placed.get(place) == true

  @placed[place] = false
  @on_cart += 1
}
