import random
import ./street

fn job_named(id: Str) -> Job { street.job_named(id) else panic("no such job") }

test "the foreman keeps a player's own good start, and takes back only the mistake" {
  // At the piano teacher's, C1 twice and then B1 twice shakes the piano onto B2.
  job = job_named("piano-teachers")
  expect advise(job, [5, 2, 2]) == :pump(1)

  // Raising B2 first leaves the piano nowhere to roll.
  expect advise(job, [5, 2, 2, 4]) == :take_back(1)
  expect advise(job, [5, 2, 2, 4, 5, 5]) == :take_back(3)
  expect advise(job, job.solution) is none
}

type House12 = Int where 0 <= it < 12

fn expect_three_stars_by_hints(job: Job, choices: [u8]) {
  var attempt = job.replay(choices.map(choice => Int(choice) % job.start.heights.size))
  if attempt.house.is_level() { return }

  if advise(job, attempt.pumps) is some(:take_back(count)) { attempt = attempt.earlier(count) }

  while advise(job, attempt.pumps) is some(advice) {
    :pump(jack) = advice else panic("he changed his mind")
    expect not attempt.pump(jack).is_empty()
  }

  expect attempt.stars(job.par()) == 3
}

test "after any pumps in any house, doing as he says earns three stars" (
  number: House12,
  choices: [u8],
) {
  expect_three_stars_by_hints(street.jobs[number], choices)
}

test "his advice earns three stars in a made-up house too" (plot: u16, choices: [u8]) {
  expect_three_stars_by_hints(job_named("plot-{plot}"), choices)
}

// Whether any `allowed` pumps or fewer level the house without a crack, at `finish` or higher.
fn can_finish(start: House, allowed: Int, finish: Height) -> Bool {
  var houses = Set.of([start])
  for _ in 0..allowed {
    var next = Set<House>()
    for house in houses {
      for jack in 0..house.heights.size {
        if not can_pump(house, jack) { continue }
        after = pumped(house, jack)
        if after.crack_count() > 0 { continue }
        if not after.is_level() {
          next.add(after)
        } else if after.heights[0] >= finish {
          return true
        }
      }
    }

    houses = next
  }

  false
}

test "he never takes back a pump that could have been kept" {
  set_time_limit(2m)
  job = job_named(
    each("bog-end", "piano-teachers", "bath-house", "organists-hut", "sinkhole-villa")
  )
  finish = job.replay(job.solution).house.heights[0]

  // Shuffling the solution gives starts that are plausible, and that go wrong at different points.
  var rng = random.new(1), pumps = copy job.solution
  for _ in 0..30 {
    rng.shuffle(edit pumps)
    attempt = job.replay(pumps[..pumps.size - 1])
    if advise(job, attempt.pumps) is some(:take_back(count)) {
      for fewer in 0..count {
        earlier = attempt.earlier(fewer)
        expect not can_finish(earlier.house, job.par() - earlier.pumps.size, finish)
      }
    }
  }
}
