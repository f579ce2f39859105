// The rules, in full.
import icons { Icon }
import widgets/dialog
import widgets/shortcuts
import ./keys

pub view Help(on.close) {
  <dialog.Dialog class="help" aria-label="How to play" on.close={on.close()}>
    <header>
      <h2>"How to play"</h2>
      <button class="ghost icon" aria-label="Close" on.click={on.close()}>
        <Icon name={icons.x}/>
      </button>
    </header>
    <p>"Get every jack to the same height. A pump raises one jack by a notch, up to 7."</p>
    <ul>
      <Rule icon={icons.weight} title="Lifting takes weight.">
        "Each wall weighs 6 tonnes, which its two jacks share. Every notch between them moves a tonne to the higher one, until that has it all."
      </Rule>
      <Rule icon={icons.zap} title="Walls crack.">
        "A wall marked ±2 cracks if its jacks are ever more than 2 notches apart. It turns amber at its limit."
      </Rule>
      <Rule icon={icons.piano} title="Furniture rolls.">
        "If any corner of its room is lower, it rolls to the lowest, and that jack carries it. Among equals, it takes the first one clockwise on the plan."
      </Rule>
      <Rule icon={icons.arrow_down_to_line} title="Footings sink.">
        "Once the furniture has rolled, a jack that carries more than its soil's strength sinks until it doesn't, or until it meets bedrock at 0. Brown jacks are on soft ground."
      </Rule>
      <Rule icon={icons.star} title="There are three stars.">
        "The first is for a level house, the second for doing it without a crack, and the third for keeping to par as well."
      </Rule>
    </ul>
    <h3>"On Quarry Road"</h3>
    <p>
      "A house with a cart has more moves. Pick Pump, Let down or Crib above the plan, and then a jack. Each move counts toward par, and is followed by cracking, rolling and sinking as a pump is."
    </p>
    <ul>
      <Rule icon={icons.arrow_down} title="Let a jack down">
        "by a notch, as far as 0. Its footing stays put, so that isn't sinking."
      </Rule>
      <Rule icon={icons.triangle_right} title="Chock a piece of furniture">
        "by choosing it, which takes a chock from the cart. It stays in its corner however the floor slopes. Choose it again to pull the chock, which goes back on the cart. A house can be finished with chocks in."
      </Rule>
      <Rule icon={icons.hash} title="Crib a footing">
        "with a crib from the cart, and it bears 3 tonnes more. A footing takes one crib, which stays in even if it sinks."
      </Rule>
      <Rule icon={icons.undo_2} title="Take a wasted crib back">
        "by choosing its footing with Crib in hand. It returns to the cart, laying it no longer counts, and the moves made since stand. That isn't a move, and costs no star. A crib stays in if its footing would have sunk without it, or once the house is level."
      </Rule>
    </ul>
    <div class="wide-only">
      <p>
        "Point at a jack to see what its pump would do. On the plan, the arrow keys move between jacks and Enter pumps. Where there's a cart, P, L and C pick what Enter does to a jack, and Tab reaches the furniture."
      </p>
      <shortcuts.Sheet commands={keys.commands}/>
    </div>
  </dialog.Dialog>
}

view Rule(icon: icons.Drawing, title: Str, children: view()) {
  <li><Icon name={icon}/><p><b>"{title} "</b>children()</p></li>
}
