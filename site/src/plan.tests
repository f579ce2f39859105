test "a grid has a wall between each pair of neighbors, in reading order" {
  walls = grid_walls(3, 2, index => index + 1)
  ends = walls.map(wall => (wall.from, wall.to))
  expect ends == [(0, 1), (1, 2), (0, 3), (1, 4), (2, 5), (3, 4), (4, 5)]
  expect walls.map(wall => wall.limit) == [1, 2, 3, 4, 5, 6, 7]
}

test "jacks are named by column and row" {
  plan = Plan { columns: 3, strengths: [9, 9, 9, 9, 9, 9], walls: [], pieces: [] }
  expect List.filled_by(6, jack => plan.name_of(jack)) == ["A1", "B1", "C1", "A2", "B2", "C2"]
}

expect room_jacks(1, 3) == [1, 2, 5, 4]
