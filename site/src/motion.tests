import ./helpers { cottage }

type FrameRate = Int where 1 <= it <= 240

test "at any frame rate, the drawing comes to rest exactly on its target" (rate: FrameRate) {
  target = Pose.of(cottage([7, 7, 0, 3, 3, 1], piano_corner: 0), [0, 0, 2, 0, 0, 0])
  var motion = Motion.resting_at(Pose.of(cottage([0, 1, 7, 3, 2, 1]), [0, 0, 0, 0, 0, 0]))
  for _ in 0..3 * rate {
    motion.advance(target, 1.0 / F64(rate))
    expect motion.pose.swings.all(swing => 0.0 <= swing < 1.5)
  }

  expect motion.pose == target
}
