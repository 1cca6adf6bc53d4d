import ./ratio { Ratio }

test "each demand can refuse a size" {
  demands = Demands { width_step: 16, height_step: 8, max_frame: Frame(1920, 1080) }
  expect demands.accept(Frame(1920, 1080), geometry.square)
  expect not demands.accept(Frame(1912, 1080), geometry.square)
  expect not demands.accept(Frame(1920, 804), geometry.square)
  expect not demands.accept(Frame(1920, 1088), geometry.square)
  expect not demands.accept(Frame(1440, 1080), Ratio(4, 3))
  expect Demands { ..demands, max_pixel_term: 4 }.accept(Frame(1440, 1080), Ratio(4, 3))
}

type Step = Int where 1 <= it <= 12

test "combined demands accept just what both do" (a_step: Step, b_step: Step) {
  a = Demands { width_step: a_step, height_step: b_step, max_frame: Frame(50, 60) }
  b = Demands { width_step: b_step, height_step: 2, max_frame: Frame(60, 50), max_pixel_term: 4 }
  both = a.combined(b) else panic("small steps have a small common multiple")
  for width in 1..=60 {
    for height in 1..=60 {
      frame = Frame(width, height)
      for pixel in [geometry.square, Ratio(4, 3)] {
        expect both.accept(frame, pixel) == (a.accept(frame, pixel) and b.accept(frame, pixel))
      }
    }
  }
}

expect Demands { width_step: 256 }.combined(Demands { width_step: 257 }) is none
