import ./ratio { Ratio }

test "each demand can refuse a size" {
  demands = Demands { width_step: 16, height_step: 8, max_frame: Frame(1920, 1080) }
  expect demands.accept(Frame(1920, 1080), geometry.square)
  expect not demands.accept(Frame(1912, 1080), geometry.square)
  expect not demands.accept(Frame(1920, 804), geometry.square)
  expect not demands.accept(Frame(1920, 1088), geometry.square)
  expect not demands.accept(Frame(1440, 1080), Ratio(4, 3))
  expect Demands { ..demands, max_pixel_term: 4 }.accept(Frame(1440, 1080), Ratio(4, 3))
}
