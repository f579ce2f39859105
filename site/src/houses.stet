// The dialog in which to choose a house.
import icons { Icon }
import time
import widgets/dialog
import ./game
import ./job { Job }
import ./quarry
import ./saves
import ./stars { StarRow }
import ./street

pub view HousePicker(on.close) {
  var today = time.date(Clock.now() + 1m * Window.utc_offset_minutes())
  var number = 1 + Random.below(9999)

  <dialog.Dialog class="picker" aria-label="Houses" on.close={on.close()}>
    <header>
      <h2>"Crooked Lane"</h2>
      <p id="earned">{earned_in(street.crooked_lane)}</p>
      <button class="ghost icon" aria-label="Close" on.click={on.close()}>
        <Icon name={icons.x}/>
      </button>
    </header>
    <Lane name="Crooked Lane" jobs={street.crooked_lane} on.choose={on.close()}/>
    <div class="more">
      <a class="button" href="?house={@today}" on.click={on.close()}>
        <Icon name={icons.calendar}/>"House of the day"
        <StarRow stars={saves.progress.stars_for("{@today}")}/>
      </a>
      <a class="button" href="?house=plot-{@number}" on.click={on.close()}>
        <Icon name={icons.dices}/>"A house at random"
      </a>
    </div>
    <header>
      <h2>"Quarry Road"</h2>
      <p id="earned-on-quarry-road">{earned_in(quarry.jobs)}</p>
    </header>
    <Lane name="Quarry Road" jobs={quarry.jobs} on.choose={on.close()}/>
    <div class="yards">
      <a class="button" href="?house=yard-{@number}" on.click={on.close()}>
        <Icon name={icons.dices}/>"A house with a cart, at random"
      </a>
    </div>
  </dialog.Dialog>
}

fn earned_in(jobs: [Job]) -> Text {
  "{jobs.sum(job => Int(saves.progress.stars_for(job.id)))} of {3 * jobs.size} stars"
}

view Lane(name: Str, jobs: [Job], on.choose) {
  <nav class="lane" aria-label={name}>
    for index, job in jobs key job.id {
      <Lot job={job} number={index + 1} on.choose={on.choose()}/>
    }
  </nav>
}

// A house on the lane leans until it's been straightened.
view Lot(job: Job, number: Int, on.choose) {
  stars = saves.progress.stars_for(job.id)
  tilt = if stars > 0 { 0 } else if number % 2 == 0 { -5 - number / 3 } else { 5 + number / 3 }
  bays = job.start.plan.columns - 1
  (half, height) = (10 + 8 * bays, 14 + 9 * job.start.plan.rows())

  <a
    class="lot"
    href="?house={job.id}"
    aria-label="{job.title}, {stars.with_noun("star", "stars")}"
    aria-current={job.id == game.job.id}
    on.click={on.choose()}
  >
    <svg class="paint-{job.paint.name}" viewBox="-55 -70 110 76" aria-hidden="true">
      <g transform="rotate({tilt})">
        <rect class="front" x={-half} y={-height} width={2 * half} height={height + 5}/>
        <path class="roof" d="M{-half - 5} {-height} l14 -18 H{half - 9} l14 18 z"/>
        <text y={7 - height / 2}>{number}</text>
      </g>
      <rect class="lawn" x="-52" y="-2" width="104" height="8" rx="4"/>
    </svg>
    <span>{job.title}</span>
    <StarRow stars={stars}/>
  </a>
}
