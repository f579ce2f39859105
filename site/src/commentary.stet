// What the last move did, what the next one would do, and the foreman's advice.
import icons { Icon }
import ./foreman { Advice }
import ./game
import ./wording { count_of_moves, crib_back_report, order }

pub view Commentary() {
  <div class="commentary">
    <div role="status">
      if game.advice is some(advice) {
        <Hint advice={advice}/>
      } else if game.crib_taken_back is some(jack) {
        <p id="report">{crib_back_report(game.shown, jack)}</p>
      } else if game.latest is some(latest) {
        <p id="report" class.harm={latest.does_harm()}>{latest.report()}</p>
      } else {
        <p id="report">"Choose a jack to {game.tool.purpose}, on the plan or under the house."</p>
      }
    </div>
    if game.refusal is not none { return }
    if game.preview is some(preview) {
      <p id="forecast" class.harm={game.forecast is some(forecast) and forecast.does_harm()}>
        {preview.words}
      </p>
    }
  </div>
}

pub view Refusal() {
  if game.refusal is some(reason) { <p id="refusal" role="alert">{reason}</p> }
}

view Hint(advice: Advice) {
  <div id="hint" class="hint" on.mount={Window.scroll_into_view("hint")}>
    <Icon name={icons.hard_hat}/>
    match advice {
      :make(move) => <span>"“I'd {order(game.shown, move)} next.”"</span>
      :rewind(count) => {
        <span>"“I can't see three stars from here.”"</span>
        <button class="small" on.click={game.rewind(count)}>
          "Take back {count_of_moves(game.shown, count)}"
        </button>
      }
    }
  </div>
}
