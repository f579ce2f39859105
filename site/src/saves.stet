// All that the page keeps in the browser. Earlier versions have left saves there too, and may still
// be running in another tab. The code, the tests and README.md number them like this.
//
//   Version   First commit   "progress"                            "muted"
//   1                        in `:local`, with no `mixed` moves    in `:local`
//   2         0cbe645        in `:unsent`, with no `mixed` moves   in `:local`
//   3         5542785        in `:unsent`                          in `:local`
//   4, today  06e4d63        in `:unsent`                          in `:unsent`
//
// A killed browser can lose its latest saves in `:local`, so this version only reads that area. In
// `:unsent` they aren't lost, but the page opens without them. They arrive a moment later, just as
// another tab's would, and replace whatever was saved meanwhile. So after a kill:
//
// 1. `catch_up` opens the house again, with the moves that arrived.
// 2. `save_missing_stars` puts back any star that was won meanwhile, from `played_here`.
// 3. If the address named no house, house_choice.stet chooses again.
import storage
import ./game
import ./job { Attempt }
import ./progress { Progress }

// Version 1's moves stand in until there's a save in `:unsent`, and its stars always count.
live local_progress = storage.slot("progress", Progress {}, on.outside_change: catch_up())

live saved =
  storage.slot("progress", @local_progress.value, area: :unsent, on.outside_change: take_in_saves())

// What's been played since the page opened, where no save that arrives can replace it.
var played_here = Progress {}

pub live progress = @saved.value.with_stars_of(@local_progress.value).with_stars_of(@played_here)

// Whether, since the page opened, it has recorded an attempt, and whether saves have arrived.
pub var has_recorded = false
pub var has_arrived = false

// No house has fewer stars than any version has saved for it.
tested claim [@saved.value, @local_progress.value].all(
  kept => kept.stars.all((id, earned) => @progress.stars_for(id) >= earned)
)

// Once this version has saved, every star that it shows is where a killed browser can't lose it.
tested claim @saved.found is none or @saved.value.stars == @progress.stars

// Page tests check this after every event, so it covers controls that are added later.
tested claim @progress.has_saved(game.attempt)

pub fn record(attempt: Attempt) {
  @has_recorded = true
  @played_here.record(attempt)
  @saved.change(it => it.record(attempt))
}

fn take_in_saves() {
  @has_arrived = true
  catch_up()
}

// If another tab has played this house, the next move here would otherwise save over its work.
fn catch_up() {
  if not @progress.has_saved(game.attempt) { game.open(game.job) }
}

// This is never the first save, which would stop the page from following version 1's moves.
task save_missing_stars {
  run while @saved.found is not none and @saved.value.stars != @progress.stars

  best = @progress
  @saved.change(it => it = it.with_stars_of(best))
}

// What versions 1 to 3 chose stands in until there's a choice in `:unsent`.
live local_muted = storage.slot("muted", false)
live muted = storage.slot("muted", @local_muted.value, area: :unsent)
pub live is_muted = @muted.value

pub fn toggle_sound() { @muted.set(not @is_muted) }

// A kill could still undo what one of them has only just saved.
task save_local_muted {
  run while @local_muted.value and @muted.found is none

  @muted.set(true)
}
