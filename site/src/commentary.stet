// What the last pump did, what the next one would do, and the foreman's advice.
import icons { Icon }
import ./foreman { Advice }
import ./game
import ./move { can_make }
import ./wording { order }

pub view Commentary() {
  <div class="commentary">
    <div role="status">
      if game.advice is some(advice) {
        <Hint advice={advice}/>
      } else if game.latest is some(latest) {
        <p id="report" class.harm={latest.does_harm()}>{latest.report()}</p>
      } else {
        <p id="report">"Choose a jack to pump it, on the plan or under the house."</p>
      }
    </div>
    if game.forecast is some(forecast) {
      <p id="forecast" class.harm={forecast.does_harm()}>{forecast.forecast()}</p>
    } else if (game.aimed else game.refused) is some(jack)
        and not can_make(game.attempt.house, :pump(jack)) {
      <p id="forecast">"{game.shown.plan.name_of(jack)} won't go any higher."</p>
    }
  </div>
}

view Hint(advice: Advice) {
  <div id="hint" class="hint" on.mount={Window.scroll_into_view("hint")}>
    <Icon name={icons.hard_hat}/>
    match advice {
      :make(move) => <span>"“I'd {order(game.shown, move)} next.”"</span>
      :take_back(count) => {
        <span>"“I can't see three stars from here.”"</span>
        <button class="small" on.click={game.take_back_several(count)}>
          "Take back {count.with_noun("pump", "pumps")}"
        </button>
      }
    }
  </div>
}
