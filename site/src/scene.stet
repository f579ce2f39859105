// The cutaway, kept moving toward the house that the game shows.
import ./cutaway { Cutaway }
import ./game
import ./motion { Motion }
import ./pose { Pose }

// A pose fits only one house, so give this the job's id as its key.
pub view Scene() {
  live target = Pose.of(game.shown, game.depths)
  var motion = Motion.resting_at(Pose.of(game.shown, game.depths))

  task follow {
    run while @motion.pose != @target

    var last_frame = await Window.next_frame()
    loop {
      now = await Window.next_frame()
      if Window.matches_media("(prefers-reduced-motion: reduce)") {
        @motion = Motion.resting_at(@target)
      } else {
        @motion.advance(@target, (now - last_frame) / 1000.0)
      }

      last_frame = now
    }
  }

  <Cutaway
    house={game.shown}
    pose={@motion.pose}
    paint={game.job.paint}
    is_finished={game.is_level}
  />
}
