import ./helpers { expect_sound }
import ./house { House }
import ./move { can_make }
import ./settle { settled }

test "every house starts crooked, whole and at rest, and its solution earns three stars" {
  for job in jobs { expect_sound(job) }
}

test "no two houses share an id" { expect Set.of(jobs.map(job => job.id)).size == 20 }

// Tries every sequence of pumps that cracks nothing, shortest first.
fn fewest_pumps(start: House) -> Int {
  var seen = Set.of([(start.heights, start.corners)])
  var frontier: List<House> = [start], pumps = 0
  while not frontier.any(house => house.is_level()) {
    var next = List<House>()
    for house in frontier {
      for jack in 0..house.heights.size {
        if not can_make(house, :pump(jack)) { continue }
        after = settled(house, :pump(jack))
        if after.crack_count() > 0 or seen.has((after.heights, after.corners)) { continue }
        seen.add((after.heights, after.corners))
        next.push(after)
      }
    }

    expect not next.is_empty()
    frontier = next
    pumps += 1
  }

  pumps
}

test "par is the fewest pumps that level each house on Crooked Lane without a crack" {
  set_time_limit(5m)
  for job in crooked_lane { expect fewest_pumps(job.start) == job.par() }
}

test "days, plots and yards have houses, and other ids don't" {
  expect job_named("2027-01-08")?.title == "The House of 2027-01-08"
  expect job_named("2027-01-08")?.start != job_named("2027-01-09")?.start
  expect job_named("plot-007")?.id == "plot-7"
  expect job_named("yard-007")?.id == "yard-7"
  for id in [
    "", "yard-", "yard--1", "yard-99999999999999999999", "plot-", "plot--1",
    "plot-99999999999999999999", "2027-02-30",
  ] {
    expect job_named(id) is none
  }
}
