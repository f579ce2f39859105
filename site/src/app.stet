// The page: a house to straighten, and the panel that it's straightened from.
import icons { Icon }
import site
import ./houses { HousePicker }
import ./verdict { Verdict }
import ./blueprint { Blueprint }
import ./game
import ./commentary { Commentary }
import ./scene { Scene }

// The built site works from any folder.
const config = site.Config { base: "./" }

view Page() {
  var is_browsing = false

  <div class="page">
    <header class="masthead">
      <h1>"Straighten the " <span class="leaning">"Leaning"</span> " House"</h1>
      <button aria-label="Houses" on.click={@is_browsing = true}>
        <Icon name={icons.house}/><span class="wide-only">"Houses"</span>
      </button>
    </header>
    <main>
      <hgroup class="job">
        <h2>{game.job.title}</h2>
        <p>{game.job.brief}</p>
      </hgroup>
      <div class="scene"><Scene key={game.job.id}/></div>
      <div class="panel">
        <Tally/>
        <Blueprint house={game.shown}/>
        <Tools/>
        if game.is_level { <Verdict on.browse={@is_browsing = true}/> } else { <Commentary/> }
      </div>
    </main>
    if @is_browsing { <HousePicker on.close={@is_browsing = false}/> }
  </div>
}

view Tally() {
  <dl class="tally">
    <div class.over={game.attempt.pumps.size > game.job.par()}>
      <dt>"Pumps"</dt>
      <dd>{game.attempt.pumps.size}</dd>
    </div>
    <div><dt>"Par"</dt><dd>{game.job.par()}</dd></div>
    <div class.over={game.shown.crack_count() > 0}>
      <dt>"Cracks"</dt>
      <dd>{game.shown.crack_count()}</dd>
    </div>
    <div>
      <dt>"Doors free"</dt>
      <dd>"{game.shown.free_door_count()}/{game.shown.plan.door_count()}"</dd>
    </div>
  </dl>
}

view Tools() {
  <div class="tools">
    <button disabled={not game.can_undo} on.click={game.take_back()}>
      <Icon name={icons.undo_2}/>"Undo"
    </button>
    <button disabled={not game.can_redo} on.click={game.redo()}>
      <Icon name={icons.redo_2}/>"Redo"
    </button>
    <button disabled={game.attempt.pumps.is_empty()} on.click={game.start_over()}>
      <Icon name={icons.rotate_ccw}/>"Restart"
    </button>
    <button disabled={game.attempt.house.is_level()} on.click={game.ask_foreman()}>
      <Icon name={icons.hard_hat}/>"Hint"
    </button>
  </div>
}
