// The page: a house to straighten, and the panel that it's straightened from.
import icons { Icon }
import site
import widgets/shortcuts
import ./blueprint { Blueprint }
import ./commentary { Commentary, Refusal }
import ./game
import ./help { Help }
import ./house_choice  // Nothing calls it. Its task opens the house.
import ./houses { HousePicker }
import ./keys
import ./kit { Kit }
import ./saves
import ./scene { Scene }
import ./verdict { Verdict }

// The built site works from any folder.
const config = site.Config { base: "./" }

type Dialog = houses | help

view Page() {
  var open_dialog: Dialog? = none
  var listener = shortcuts.Listener()

  <div
    class="page"
    on.keydown={if @listener.press(event, keys.commands) is some(chosen) { keys.perform(chosen) }}
  >
    <header class="masthead">
      <h1>"Straighten the " <span class="leaning">"Leaning"</span> " House"</h1>
      <button
        class="ghost icon"
        aria-label={if saves.is_muted { "Turn sound on" } else { "Turn sound off" }}
        on.click={saves.toggle_sound()}
      >
        <Icon name={if saves.is_muted { icons.volume_x } else { icons.volume_2 }}/>
      </button>
      <button class="ghost" aria-label="How to play" on.click={@open_dialog = :help}>
        <Icon name={icons.circle_help}/><span class="wide-only">"How to play"</span>
      </button>
      <button aria-label="Houses" on.click={@open_dialog = :houses}>
        <Icon name={icons.house}/><span class="wide-only">"Houses"</span>
      </button>
    </header>
    <main>
      <hgroup class="job">
        <h2>{game.job.title}</h2>
        <p>{game.job.brief}</p>
      </hgroup>
      <div class="scene"><Scene key={game.job.id}/></div>
      <div
        class="panel"
        class.with-cart={game.shown.plan.has_cart()}
        class.three-rows={game.shown.plan.rows() == 3}
      >
        <Tally/>
        if game.shown.plan.has_cart() { <Kit/> }
        <Blueprint house={game.shown}/>
        <Controls/>
        if game.is_level { <Verdict on.browse={@open_dialog = :houses}/> } else { <Commentary/> }

        // This comes last, so that it moves no button from under a finger when it goes.
        <Refusal/>
      </div>
    </main>
    if @open_dialog == :houses { <HousePicker on.close={@open_dialog = none}/> }
    if @open_dialog == :help { <Help on.close={@open_dialog = none}/> }
  </div>
}

view Tally() {
  <dl class="tally">
    <div class.over={game.attempt.moves.size > game.job.par()}>
      <dt>
        if game.shown.plan.has_cart() { "Moves" } else { "Pumps" }
      </dt>
      <dd>{game.attempt.moves.size}</dd>
    </div>
    <div><dt>"Par"</dt><dd>{game.job.par()}</dd></div>
    <div class.over={game.shown.crack_count() > 0}>
      <dt>"Cracks"</dt>
      <dd>{game.shown.crack_count()}</dd>
    </div>
    <div>
      <dt>"Doors free"</dt>
      <dd>"{game.shown.free_door_count()}/{game.shown.plan.door_count()}"</dd>
    </div>
  </dl>
}

view Controls() {
  <div class="controls">
    <button disabled={not game.can_undo} on.click={game.undo()}>
      <Icon name={icons.undo_2}/>"Undo"
    </button>
    <button disabled={not game.can_redo} on.click={game.redo()}>
      <Icon name={icons.redo_2}/>"Redo"
    </button>
    <button disabled={game.attempt.moves.is_empty()} on.click={game.start_over()}>
      <Icon name={icons.rotate_ccw}/>"Restart"
    </button>
    <button disabled={game.attempt.house.is_level()} on.click={game.ask_foreman()}>
      <Icon name={icons.hard_hat}/>"Hint"
    </button>
  </div>
}
