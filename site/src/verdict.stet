// What the player is told once the house is level.
import icons { Icon }
import ./game
import ./stars { StarRow }
import ./street
import ./wording { count_of_moves }

pub view Verdict(on.browse) {
  par = game.job.par()
  moves = count_of_moves(game.attempt.house, game.attempt.moves.size)
  stars = game.attempt.stars(par)
  cracks = game.attempt.house.crack_count()
  next = street.job_after(game.job.id)

  <section class="verdict" aria-label="Result">
    <header><h3>"Dead level!"</h3><StarRow stars={stars}/></header>
    <p>
      match stars {
        3 => "It took {moves}, and the plaster is whole. The owners are delighted."
        2 => "The plaster is whole, but it took {moves}. Do it in {par} for the third star."
        else => "But {cracks.with_noun("wall is", "walls are")} cracked. Keep the plaster whole for a second star."
      }
    </p>
    <footer>
      if next is some(job) {
        <a class="button primary" href="?house={job.id}" autofocus>
          "Next house"<Icon name={icons.arrow_right}/>
        </a>
      } else {
        <button class="primary" autofocus on.click={on.browse()}>"Choose another house"</button>
      }
      <button on.click={game.start_over()}>"Play again"</button>
    </footer>
  </section>
}
