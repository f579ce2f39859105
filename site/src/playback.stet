// A move counts at once, but what it sets off is shown and heard a beat at a time.
import ./house { House }
import ./settle { Beat, Event }
import ./sound

// The house at the current beat, or none once it has come to rest.
pub var playing: House? = none

pub action play(beats: List<Beat>) {
  restart if running

  for beat in beats {
    @playing = beat.house
    sound.play(beat.event)
    await sleep(time_to_show(beat.event))
  }

  @playing = none
  if beats.last() is some(last) and last.house.is_level() { sound.play_fanfare() }
}

pub fn stop() {
  play.stop()
  @playing = none
}

table time_to_show(event: Event) -> Duration {
  :move(_) => 260ms
  :crack   => 300ms
  :roll    => 480ms
  :sink    => 420ms
}
