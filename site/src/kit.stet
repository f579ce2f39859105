// The tools to choose from, and what's left on the cart, in a house that has one.
import icons { Icon }
import ./game
import ./tool { Tool }

pub view Kit() {
  cart = game.attempt.house.cart()

  <div class="kit">
    <div class="segmented" role="group" aria-label="What to do to a jack">
      for choice in Tool.all {
        <button aria-pressed={game.tool == choice} on.click={game.pick_up(choice)}>
          <Icon name={tool_icon(choice)}/>{choice.label}
        </button>
      }
    </div>
    <p id="cart">
      <small>"On the cart: "</small>
      "{cart.chocks.with_noun("chock", "chocks")}, {cart.cribs.with_noun("crib", "cribs")}"
    </p>
  </div>
}

pub table tool_icon(held: Tool) -> icons.Drawing {
  :pump     => icons.arrow_up
  :let_down => icons.arrow_down
  :crib     => icons.hash
}
