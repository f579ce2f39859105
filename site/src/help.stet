// The rules, in full.
import icons { Icon }
import widgets/dialog
import widgets/shortcuts
import ./keys

pub view Help(on.close) {
  <dialog.Dialog class="help" aria-label="How to play" on.close={on.close()}>
    <header>
      <h2>"How to play"</h2>
      <button class="ghost icon" aria-label="Close" on.click={on.close()}>
        <Icon name={icons.x}/>
      </button>
    </header>
    <p>"Get every jack to the same height. A pump raises one jack by a notch, up to 7."</p>
    <ul>
      <Rule icon={icons.weight} title="Lifting takes weight.">
        "Each wall weighs 6 tonnes, which its two jacks share. Every notch between them moves a tonne to the higher one, until that has it all."
      </Rule>
      <Rule icon={icons.zap} title="Walls crack.">
        "A wall marked ±2 cracks if its jacks are ever more than 2 notches apart. It turns amber at its limit."
      </Rule>
      <Rule icon={icons.piano} title="Furniture rolls.">
        "If any corner of its room is lower, it rolls to the lowest, and that jack carries it. Among equals, it takes the first one clockwise on the plan."
      </Rule>
      <Rule icon={icons.arrow_down_to_line} title="Footings sink.">
        "Once the furniture has rolled, a jack that carries more than its soil's strength sinks until it doesn't, or until it meets bedrock at 0. Brown jacks are on soft ground."
      </Rule>
      <Rule icon={icons.star} title="There are three stars.">
        "The first is for a level house, the second for doing it without a crack, and the third for keeping to par as well."
      </Rule>
    </ul>
    <div class="wide-only">
      <p>
        "Point at a jack to see what its pump would do. On the plan, the arrow keys move between jacks and Enter pumps."
      </p>
      <shortcuts.Sheet commands={keys.commands}/>
    </div>
  </dialog.Dialog>
}

view Rule(icon: icons.Drawing, title: Str, children: view()) {
  <li><Icon name={icon}/><p><b>"{title} "</b>children()</p></li>
}
