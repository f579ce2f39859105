// Which house is open. It's the one that the address names, or else the first that has no star.
import router
import ./game
import ./job { Job }
import ./saves
import ./street

live house_in_address = router.query("house") else ""

// A reload, Back and a link that's sent to a friend all go by the address alone.
tested claim @house_in_address == game.job.id

task follow_address {
  restart on @house_in_address

  named = street.job_named(@house_in_address)
  chosen = named else first_unsolved()
  game.pick_up(:pump)
  game.open(chosen)
  if named is none { choose_again_after(chosen.id) }
  if chosen.id != @house_in_address { router.replace("?house={chosen.id}") }
}

// After a kill, the first choice was made without the latest saves. So it's made again when they
// arrive, unless the player has played this house or left it by then.
action choose_again_after(first_choice: Text) {
  restart if running

  await until saves.has_arrived or saves.has_recorded or game.job.id != first_choice
  if saves.has_recorded or game.job.id != first_choice { return }
  second_choice = first_unsolved().id
  if second_choice != first_choice { router.replace("?house={second_choice}") }
}

fn first_unsolved() -> Job {
  street.jobs.first_where(it => saves.progress.stars_for(it.id) == 0) else street.jobs[0]
}
