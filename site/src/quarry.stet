// The houses on Quarry Road, from the easiest to the hardest. Each comes with a cart.
import ./job { Job }
import ./plan { Cart }
import ./survey { Survey }

pub const jobs: List<Job> = surveys.map(survey => survey.job())

const surveys: List<Survey> = [
  Survey {
    id: "high-corner",
    title: "High Corner",
    brief: "On Quarry Road, a jack can be let down as well as pumped. Meet in the middle.",
    paint: :butter,
    heights: [[4, 4, 2], [3, 3, 2]],
    strengths: [[15, 18, 15], [6, 18, 15]],
    limits: [[2, 2], [2, 2, 2], [2, 2]],
    furniture: [(:piano, "A1", "B2")],
    cart: Cart {},
    solution: "C1 C2 down:A1 down:B1",
  },
  Survey {
    id: "runaway-piano",
    title: "The Runaway Piano",
    brief: "A chocked piece stays put, however the floor slopes. Keep the piano off the peat.",
    paint: :sky,
    heights: [[4, 3, 4], [4, 2, 4]],
    strengths: [[15, 9, 15], [15, 18, 15]],
    limits: [[2, 2], [2, 2, 2], [2, 2]],
    furniture: [(:piano, "A1", "B2")],
    cart: Cart { chocks: 1 },
    solution: "B2 chock:piano B2 B1",
  },
  Survey {
    id: "soft-corner",
    title: "Soft Corner",
    brief: "A crib lets a footing bear three tonnes more. There's only one, and it stays where it's put.",
    paint: :sage,
    heights: [[4, 4, 4], [2, 4, 2]],
    strengths: [[15, 18, 15], [8, 18, 15]],
    limits: [[2, 2], [2, 2, 2], [2, 2]],
    furniture: [(:safe, "A1", "A2")],
    cart: Cart { cribs: 1 },
    solution: "C2 C2 crib:A2 A2 A2",
  },
]
