import ./ratio { Ratio }

test "each demand can refuse a size" {
  demands = Demands { width_mod: 16, height_mod: 8, max_frame: Frame(1920, 1080) }
  expect demands.accept(Frame(1920, 1080), geometry.square)
  expect not demands.accept(Frame(1912, 1080), geometry.square)
  expect not demands.accept(Frame(1920, 804), geometry.square)
  expect not demands.accept(Frame(1920, 1088), geometry.square)
  expect not demands.accept(Frame(1440, 1080), Ratio(4, 3))
  expect Demands { ..demands, max_pixel_term: 4 }.accept(Frame(1440, 1080), Ratio(4, 3))
}

type Mod = Int where 1 <= it <= 12

test "combined demands accept just what both do" (a_mod: Mod, b_mod: Mod) {
  a = Demands { width_mod: a_mod, height_mod: b_mod, max_frame: Frame(50, 60) }
  b = Demands { width_mod: b_mod, height_mod: 2, max_frame: Frame(60, 50), max_pixel_term: 4 }
  both = a.combined(b) else panic("small mods have a small common multiple")
  for width in 1..=60 {
    for height in 1..=60 {
      frame = Frame(width, height)
      for pixel in [geometry.square, Ratio(4, 3)] {
        expect both.accept(frame, pixel) == (a.accept(frame, pixel) and b.accept(frame, pixel))
      }
    }
  }
}

expect Demands { width_mod: 256 }.combined(Demands { width_mod: 257 }) is none
