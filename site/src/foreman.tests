import ./street

fn job_named(id: Str) -> Job { street.job_named(id) else panic("no such job") }

test "the foreman keeps a player's own good start, and takes back only the mistake" {
  // At the piano teacher's, C1 twice and then B1 twice shakes the piano onto B2.
  job = job_named("piano-teachers")
  expect advise(job, [5, 2, 2]) == :pump(1)

  // Raising B2 first leaves the piano nowhere to roll.
  expect advise(job, [5, 2, 2, 4]) == :take_back(1)
  expect advise(job, [5, 2, 2, 4, 5, 5]) == :take_back(3)
  expect advise(job, job.solution) is none
}

type House12 = Int where 0 <= it < 12

test "after any pumps in any house, doing as he says earns three stars" (
  number: House12,
  choices: [u8],
) {
  job = street.jobs[number]
  var attempt = job.replay(choices.map(choice => Int(choice) % job.start.heights.size))
  if attempt.house.is_level() { return }

  if advise(job, attempt.pumps) is some(:take_back(count)) {
    attempt = job.replay(attempt.pumps[..attempt.pumps.size - count])
  }

  while advise(job, attempt.pumps) is some(advice) {
    :pump(jack) = advice else panic("he changed his mind")
    expect not attempt.pump(jack).is_empty()
  }

  expect attempt.stars(job.par()) == 3
}
