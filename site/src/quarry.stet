// The houses on Quarry Road, from the easiest to the hardest. Each comes with a cart.
import ./job { Job }
import ./plan { Cart }
import ./survey { Survey }

pub const jobs: List<Job> = surveys.map(survey => survey.job())

const surveys: List<Survey> = [
  Survey {
    id: "high-corner",
    title: "High Corner",
    brief: "On Quarry Road, a jack can be let down as well as pumped. Meet in the middle.",
    paint: :butter,
    heights: [[4, 4, 2], [3, 3, 2]],
    strengths: [[15, 18, 15], [6, 18, 15]],
    limits: [[2, 2], [2, 2, 2], [2, 2]],
    furniture: [(:piano, "A1", "B2")],
    cart: Cart {},
    solution: "C1 C2 down:A1 down:B1",
  },
  Survey {
    id: "runaway-piano",
    title: "The Runaway Piano",
    brief: "A chocked piece stays put, however the floor slopes. Keep the piano off the peat.",
    paint: :sky,
    heights: [[4, 3, 4], [4, 2, 4]],
    strengths: [[15, 9, 15], [15, 18, 15]],
    limits: [[2, 2], [2, 2, 2], [2, 2]],
    furniture: [(:piano, "A1", "B2")],
    cart: Cart { chocks: 1 },
    solution: "B2 chock:piano B2 B1",
  },
  Survey {
    id: "soft-corner",
    title: "Soft Corner",
    brief: "A crib lets a footing bear three tonnes more. There's only one, so put it where it's needed.",
    paint: :sage,
    heights: [[4, 4, 4], [2, 4, 2]],
    strengths: [[15, 18, 15], [8, 18, 15]],
    limits: [[2, 2], [2, 2, 2], [2, 2]],
    furniture: [(:safe, "A1", "A2")],
    cart: Cart { cribs: 1 },
    solution: "C2 C2 crib:A2 A2 A2",
  },
  Survey {
    id: "belt-and-braces",
    title: "Belt and Braces",
    brief: "Two soft footings, and two pieces that roll between them. You'll need all that's on the cart.",
    paint: :rose,
    heights: [[4, 2, 4], [4, 2, 5]],
    strengths: [[15, 11, 15], [15, 10, 15]],
    limits: [[2, 2], [1, 2, 2], [2, 3]],
    furniture: [(:piano, "A1", "B2"), (:bookcase, "B1", "B2")],
    cart: Cart { chocks: 1, cribs: 1 },
    solution: "B1 crib:B2 B2 chock:piano B2 B1 down:C2",
  },
  Survey {
    id: "sawyers-row",
    title: "Sawyer's Row",
    brief: "Three soft footings, and timber for two. Work out which one can manage without.",
    paint: :lilac,
    heights: [[4, 4, 3, 5], [3, 2, 4, 3]],
    strengths: [[15, 18, 11, 15], [6, 9, 18, 15]],
    limits: [[1, 2, 2], [2, 2, 2, 2], [2, 2, 1]],
    furniture: [(:piano, "C1", "C1"), (:safe, "B1", "B2")],
    cart: Cart { cribs: 2 },
    solution: "crib:C1 crib:B2 B2 B2 C1 A2 D2 down:D1",
  },
  Survey {
    id: "one-step-back",
    title: "One Step Back",
    brief: "The piano has to come off the peat before you wedge it, and it only rolls downhill.",
    paint: :butter,
    heights: [[4, 4, 4], [3, 2, 4]],
    strengths: [[15, 18, 15], [15, 9, 15]],
    limits: [[2, 2], [2, 2, 2], [2, 2]],
    furniture: [(:piano, "A1", "B2")],
    cart: Cart { chocks: 1 },
    solution: "down:A2 B2 A2 chock:piano A2 B2",
  },
  Survey {
    id: "powder-store",
    title: "The Powder Store",
    brief: "One end stands on rock and the other on spoil. The heaviest piece isn't always the one to chock.",
    paint: :sky,
    heights: [[5, 5, 2, 2], [4, 4, 2, 4]],
    strengths: [[15, 24, 9, 15], [15, 24, 9, 10]],
    limits: [[1, 3, 2], [1, 1, 2, 2], [2, 2, 2]],
    furniture: [(:bathtub, "B1", "C1"), (:bookcase, "C1", "C2"), (:safe, "A1", "A2")],
    cart: Cart { chocks: 1, cribs: 1 },
    solution: "C1 down:A1 crib:C2 C2 D1 chock:bookcase D1 C1 C2 down:B1",
  },
  Survey {
    id: "quarrymasters",
    title: "The Quarrymaster's",
    brief: "Four soft footings on the quarry's edge, three things on castors, one chock and one crib.",
    paint: :rose,
    heights: [[5, 4, 4], [5, 4, 2], [3, 2, 3]],
    strengths: [[15, 24, 8], [24, 33, 10], [6, 11, 15]],
    limits: [[2, 2], [2, 2, 2], [2, 2], [2, 2, 2], [2, 2]],
    furniture: [(:bathtub, "B2", "C2"), (:piano, "A1", "B2"), (:safe, "A2", "B3")],
    cart: Cart { chocks: 1, cribs: 1 },
    solution: "down:A1 crib:B3 B3 C2 C2 A3 chock:bathtub C3 B3 down:A2",
  },
]
