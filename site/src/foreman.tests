import random
import ./helpers { can_level, job_at, open_moves }
import ./job { Attempt }
import ./quarry
import ./street

test "the foreman keeps a player's own good start, and takes back only the mistake" {
  // At the piano teacher's, C1 twice and then B1 twice shakes the piano onto B2.
  job = job_at("piano-teachers")
  expect advise(job, as_pumps([5, 2, 2])) == :make(:pump(1))

  // Raising B2 first leaves the piano nowhere to roll.
  expect advise(job, as_pumps([5, 2, 2, 4])) == :rewind(1)
  expect advise(job, as_pumps([5, 2, 2, 4, 5, 5])) == :rewind(3)
  expect advise(job, job.solution) is none
}

type House12 = Int where 0 <= it < 12

fn expect_three_stars_by_hints(job: Job, choices: [u8]) {
  var attempt = Attempt(job)
  for choice in choices {
    moves = open_moves(attempt.house)
    attempt.make(moves.get(Int(choice) % max(1, moves.size)) else break)
  }

  expect_three_stars_from(job, attempt)
}

fn expect_three_stars_from(job: Job, so_far: Attempt) {
  var attempt = copy so_far
  if attempt.house.is_level() { return }

  if advise(job, attempt.moves) is some(:rewind(count)) { attempt = attempt.earlier(count) }

  while advise(job, attempt.moves) is some(advice) {
    :make(move) = advice else panic("he changed his mind")
    expect not attempt.make(move).is_empty()
  }

  expect attempt.stars(job.par()) == 3
}

test "after any pumps in any house, doing as he says earns three stars" (
  number: House12,
  choices: [u8],
) {
  expect_three_stars_by_hints(street.jobs[number], choices)
}

test "after any moves on Quarry Road, doing as he says earns three stars" (choices: [u8]) {
  set_time_limit(2m)
  for job in quarry.jobs { expect_three_stars_by_hints(job, choices) }
}

test "he names any kind of move, and takes back a crib that's wasted" {
  expect advise(quarry.jobs[0], [:pump(5), :pump(2)]) == :make(:let_down(0))
  expect advise(quarry.jobs[1], [:pump(4)]) == :make(:chock(0))
  expect advise(quarry.jobs[2], [:pump(5), :pump(5)]) == :make(:crib(3))
  expect advise(quarry.jobs[2], [:crib(2), :pump(3)]) == :rewind(2)
}

test "his advice earns three stars in a made-up house too" (plot: u16, choices: [u8]) {
  expect_three_stars_by_hints(job_at("plot-{plot}"), choices)
}

test "his advice earns three stars in a yard too" (number: u16, choices: [u8]) {
  set_time_limit(2m)
  expect_three_stars_by_hints(job_at("yard-{number}"), choices)
}

// Whether any `allowed` pumps or fewer level the house without a crack, at `finish` or higher.
fn can_finish(start: House, allowed: Int, finish: Height) -> Bool {
  var houses = Set.of([start])
  for _ in 0..allowed {
    var next = Set<House>()
    for house in houses {
      for jack in 0..house.heights.size {
        if not can_make(house, :pump(jack)) { continue }
        after = settled(house, :pump(jack))
        if after.crack_count() > 0 { continue }
        if not after.is_level() {
          next.add(after)
        } else if after.heights[0] >= finish {
          return true
        }
      }
    }

    houses = next
  }

  false
}

test "he never takes back a pump that could have been kept" {
  set_time_limit(2m)
  job = job_at(each("bog-end", "piano-teachers", "bath-house", "organists-hut", "sinkhole-villa"))
  finish = job.replay(job.solution).house.heights[0]

  // Shuffling the solution gives starts that are plausible, and that go wrong at different points.
  var rng = random.new(1), pumps = copy job.solution
  for _ in 0..30 {
    rng.shuffle(edit pumps)
    attempt = job.replay(pumps[..pumps.size - 1])
    if advise(job, attempt.moves) is some(:rewind(count)) {
      for fewer in 0..count {
        earlier = attempt.earlier(fewer)
        expect not can_finish(earlier.house, job.par() - earlier.moves.size, finish)
      }
    }
  }
}

// Checks his advice here and after each further move, up to par or a crack, and returns whether
// three stars can still be had, at any height.
fn expect_exact_advice(job: Job, attempt: Attempt, edit known: Map<(House, Int), Bool>) -> Bool {
  if attempt.house.is_level() { return attempt.stars(job.par()) == 3 }
  key = (copy attempt.house, Int(attempt.moves.size))
  if known.get(key) is some(can_win) { return can_win }

  var winners = List<Move>()
  if attempt.moves.size < job.par() and attempt.house.crack_count() == 0 {
    for move in open_moves(attempt.house) {
      var next = copy attempt
      next.make(move)
      if expect_exact_advice(job, next, edit known) { winners.push(move) }
    }
  }

  match advise(job, attempt.moves) else panic("the house isn't level") {
    :make(move) => expect winners.has(move)
    :rewind(_) => expect winners.is_empty()
  }

  known[key] = not winners.is_empty()
  not winners.is_empty()
}

// Crooked Manor, the twelfth, has too many positions. Plot 319 has a dead end that differs from a
// way to win only in where the furniture is. Quarry Road's later houses have too many, too.
const searched: List<Job> = street.jobs[..11].list() + [job_at("plot-319")] + quarry.jobs[..3]

test "in every position, he names a move that leads to three stars, unless there's none" {
  set_time_limit(3m)
  job = searched[each(0..searched.size)]
  var known = Map<(House, Int), Bool>()
  expect expect_exact_advice(job, job.replay([]), edit known)
}

// Plays the solution with two of its moves swapped, or with one changed, and so strays at any
// point.
fn astray(job: Job, edit rng: random.Rng) -> Attempt {
  var moves = copy job.solution
  at = rng.below(moves.size)
  if rng.chance(0.5) {
    moves.swap(at, rng.below(moves.size))
  } else {
    moves[at] = rng.choice(open_moves(job.replay(moves[..at]).house)) else panic("no move")
  }

  job.replay(moves[..moves.size - 1])
}

test "where there's a cart, he never takes back a move that could have been kept" {
  set_time_limit(3m)
  jobs = quarry.jobs + List.filled_by(8, index => job_at("yard-{index + 1}"))
  job = jobs[each(0..jobs.size)]
  var rng = random.new(1)
  for _ in 0..30 {
    attempt = astray(job, edit rng)
    if advise(job, attempt.moves) is some(:rewind(count)) {
      earlier = attempt.earlier(count - 1)
      expect not can_level(earlier.house, job.par() - earlier.moves.size, _ => true)
    }

    expect_three_stars_from(job, attempt)
  }
}
