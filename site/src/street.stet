// The twelve houses on Crooked Lane, from the easiest to the hardest, and the way to any other.
import time
import ./builder
import ./job { Job }
import ./quarry
import ./survey { Survey }
import ./yard

pub const crooked_lane: List<Job> = surveys.map(survey => survey.job())

// Both streets, in the order that they're played.
pub const jobs: List<Job> = crooked_lane + quarry.jobs

// An id is a house on a street, a day such as "2027-01-08", a plot such as "plot-12", or a yard
// such as "yard-12".
pub fn job_named(id: Str) -> Job? {
  if time.Date.parse(id) is some(day) {
    brief = "Everyone gets the same house on the same day, and there's a way to level it in par."
    return builder.build(-day.day_number(), "{day}", "The House of {day}", brief)
  }

  if id.strip_prefix("plot-") is some(digits) {
    plot = try digits.parse_digits(10)
    brief = "There's a way to level this house in par. Send its address to a friend to share it."
    return builder.build(plot, "plot-{plot}", "Plot {plot}", brief)
  }

  if id.strip_prefix("yard-") is some(digits) {
    number = try digits.parse_digits(10)
    brief = "There's a way to level this house in par, with help from the cart. Send its address to a friend to share it."
    return yard.build(number, "yard-{number}", "Yard {number}", brief)
  }

  jobs.first_where(job => job.id == id)
}

pub fn job_after(id: Str) -> Job? {
  index = try jobs.find_where(job => job.id == id)
  jobs.get(index + 1)
}

const surveys: List<Survey> = [
  Survey {
    id: "tilt-cottage",
    title: "Tilt Cottage",
    brief: "Pump the low jacks until all six stand at the same height. Each pump is one notch, and there's no letting a jack down.",
    paint: :sage,
    heights: [[4, 3, 2], [4, 3, 2]],
    strengths: [[15, 18, 15], [15, 18, 15]],
    limits: [[2, 2], [2, 2, 2], [2, 2]],
    furniture: [(:bookcase, "B1", "C1")],
    solution: "C1 C2 B1 B2 C1 C2",
  },
  Survey {
    id: "plasterers-pride",
    title: "The Plasterer's Pride",
    brief: "The number on a wall is how many notches its two jacks may differ by. One more, and it cracks.",
    paint: :rose,
    heights: [[2, 3, 4], [1, 3, 3]],
    strengths: [[15, 18, 15], [15, 18, 15]],
    limits: [[1, 1], [1, 1, 1], [2, 1]],
    furniture: [],
    solution: "A2 A2 A1 A2 A1 B1 B2 C2",
  },
  Survey {
    id: "bog-end",
    title: "Bog End",
    brief: "A jack takes weight from its neighbors as it rises. B2 stands on peat, so keep it from getting ahead of them.",
    paint: :sky,
    heights: [[4, 3, 2], [3, 2, 2]],
    strengths: [[15, 18, 15], [15, 9, 15]],
    limits: [[2, 2], [2, 2, 2], [2, 2]],
    furniture: [],
    solution: "C1 C2 B1 C1 A2 C2 B2 B2",
  },
  Survey {
    id: "piano-teachers",
    title: "The Piano Teacher's",
    brief: "The piano rolls to the lowest corner of its room, and its four tonnes go with it. Shake it off the soft ground early.",
    paint: :butter,
    heights: [[4, 2, 2], [4, 3, 1]],
    strengths: [[15, 11, 15], [15, 18, 15]],
    limits: [[2, 2], [3, 2, 3], [2, 2]],
    furniture: [(:piano, "A1", "B1")],
    solution: "C1 C1 B1 B1 C2 B2 C2 C2",
  },
  Survey {
    id: "bath-house",
    title: "The Bath House",
    brief: "Furniture stays put when its room comes level. Think about which corner you'll raise last.",
    paint: :lilac,
    heights: [[5, 3, 5], [4, 3, 2]],
    strengths: [[15, 18, 15], [15, 10, 15]],
    limits: [[2, 3], [3, 3, 3], [2, 1]],
    furniture: [(:bathtub, "A1", "B1")],
    solution: "C2 C2 B2 C2 A2 B1 B2 B1",
  },
  Survey {
    id: "long-gallery",
    title: "The Long Gallery",
    brief: "Three rooms, two things on castors, and one footing with nothing to spare.",
    paint: :sage,
    heights: [[3, 2, 1, 4], [1, 2, 2, 4]],
    strengths: [[15, 9, 18, 15], [15, 18, 18, 15]],
    limits: [[1, 3, 3], [2, 2, 3, 2], [2, 2, 3]],
    furniture: [(:piano, "B1", "C1"), (:bookcase, "A1", "A2")],
    solution: "C1 C1 C1 B1 A2 A1 A2 B2 B2 B1 A2 C2 C2",
  },
  Survey {
    id: "organists-hut",
    title: "The Organist's Hut",
    brief: "Nobody said that the house has to finish at the height of its highest corner.",
    paint: :rose,
    heights: [[4, 1], [3, 3]],
    strengths: [[15, 7], [15, 15]],
    limits: [[3], [3, 2], [2]],
    furniture: [(:piano, "A1", "B1")],
    solution: "B1 A1 B2 B1 B1 B1 A2 A2 B2",
  },
  Survey {
    id: "misers-rest",
    title: "Miser's Rest",
    brief: "A safe on one side, a bathtub on the other, and a patch of peat between them.",
    paint: :sky,
    heights: [[2, 2, 4], [2, 2, 2]],
    strengths: [[15, 9, 15], [15, 18, 15]],
    limits: [[1, 2], [3, 2, 2], [1, 3]],
    furniture: [(:bathtub, "B1", "C2"), (:safe, "A1", "B2")],
    solution: "A1 B1 A1 A2 B2 B2 B1 A2 C2 C2",
  },
  Survey {
    id: "four-square",
    title: "Foursquare",
    brief: "The middle jack holds up four walls, so each pump there moves four tonnes.",
    paint: :butter,
    heights: [[4, 4, 3], [2, 2, 1], [2, 2, 2]],
    strengths: [[15, 18, 15], [18, 21, 18], [15, 9, 15]],
    limits: [[3, 2], [3, 2, 3], [1, 2], [3, 2, 2], [1, 1]],
    furniture: [(:piano, "A1", "B2"), (:bathtub, "A2", "B2")],
    solution: "C1 C2 C2 C2 A3 C3 B2 B3 A2 B2 A3 C3 B3 A2",
  },
  Survey {
    id: "sinkhole-villa",
    title: "Sinkhole Villa",
    brief: "Something here has to give. Par allows for one footing to sink by one notch.",
    paint: :lilac,
    heights: [[4, 3, 2], [3, 2, 1]],
    strengths: [[15, 18, 15], [15, 11, 15]],
    limits: [[3, 3], [3, 3, 2], [3, 3]],
    furniture: [(:piano, "B1", "C2"), (:bathtub, "A1", "B2")],
    solution: "C2 C2 C2 A2 B2 B2 B2 C1 C1 B1",
  },
  Survey {
    id: "old-bank",
    title: "The Old Bank",
    brief: "Every room has something heavy in it, and the two soft footings are side by side.",
    paint: :sky,
    heights: [[3, 4, 3, 2], [1, 2, 2, 2]],
    strengths: [[15, 18, 18, 15], [15, 12, 13, 15]],
    limits: [[2, 2, 3], [2, 3, 3, 3], [1, 2, 3]],
    furniture: [(:safe, "C1", "C2"), (:piano, "B1", "B2"), (:bathtub, "A1", "A2")],
    solution: "C1 A2 A1 D2 D2 B2 A2 B2 A2 C2 D1 C2 D1",
  },
  Survey {
    id: "crooked-manor",
    title: "Crooked Manor",
    brief: "Twelve jacks, six rooms and everything that you've learned. Mind the middle.",
    paint: :rose,
    heights: [[2, 4, 4, 3], [2, 2, 2, 2], [4, 3, 2, 2]],
    strengths: [[15, 18, 18, 15], [18, 14, 15, 18], [15, 18, 18, 15]],
    limits: [[2, 1, 2], [2, 3, 2, 2], [2, 3, 2], [3, 1, 1, 3], [3, 2, 2]],
    furniture: [
      (:piano, "C2", "C3"), (:bathtub, "B1", "B2"), (:safe, "B2", "C2"), (:bookcase, "A1", "A1"),
    ],
    solution: "D3 D2 D2 C2 A2 B2 C3 C3 A2 B2 C2 D3 B3 D1 A1 A1",
  },
]
