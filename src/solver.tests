import ./cases { Case }
import ./chroma { Chroma }
import ./geometry { Area }
import ./steps { step_across, step_down, with_step }

const hd = Source(Frame(1920, 1080))
const dvd = Source(Frame(720, 480), Ratio(32, 27))
const by_16 = Demands { width_mod: 16, height_mod: 16 }
const any_pixel = Demands { max_pixel_term: geometry.max_pixels }
const exact_only = Policy { slack: 5, methods: [] }

test "finds an exact size, or says why there's none" {
  expect best_fit(hd, Frame(1280, 720), by_16, exact_only).frame == Frame(1280, 720)
  expect best_fit(hd, Frame(1920, 1080), by_16, exact_only) fails :no_fit

  phone = Demands { max_frame: Frame(1280, 720) }
  expect best_fit(hd, Frame(1920, 1080), phone, exact_only) fails :no_frame
}

test "a max within the slack is rounded down to a multiple, as a target is" {
  // The ideal size is 444x240, and 426 is 4.1% short of it.
  phone = Demands { ..by_16, max_frame: Frame(426, 240) }
  flat = Source(Frame(1998, 1080))
  box = Frame(65_535, 240)
  expect best_fit(flat, box, phone, Policy { slack: 5, methods: [:pad] }).frame == Frame(416, 240)
  expect best_fit(flat, box, phone, Policy { slack: 7, methods: [:pad] }).frame == Frame(416, 224)
}

test "at any width, a device's limits are blamed only if neither box has a frame" {
  // Only the device's own box has frames, and none of them is exact.
  phone = Demands { max_frame: Frame(1280, 720) }
  expect best_fit(Source(Frame(2048, 858)), Frame(65_535, 720), phone, exact_only) fails :no_fit

  too_coarse = Demands { ..phone, width_mod: 1281 }
  expect best_fit(hd, Frame(65_535, 720), too_coarse, exact_only) fails :no_frame
}

test "a target above the source gets the source's size" {
  expect best_fit(hd, Frame(3840, 2160), Demands {}, exact_only).frame == Frame(1920, 1080)
}

test "the source's own pixels are used where they keep more lines" {
  expect best_fit(dvd, Frame(854, 480), Demands {}, exact_only).frame == Frame(720, 405)
  expect best_fit(dvd, Frame(854, 480), any_pixel, exact_only).frame == Frame(720, 480)
  expect best_fit(dvd, Frame(640, 360), any_pixel, exact_only).frame == Frame(640, 360)
}

test "an exact size in the other kind of pixel wins, if its height is within the slack" {
  pal = Source(Frame(720, 576), Ratio(16, 15))
  demands = Demands { ..any_pixel, width_mod: 16, height_mod: 30 }
  loose = best_fit(pal, pal.frame, demands, Policy { slack: 7, methods: [:pad] })
  expect loose.frame == Frame(720, 540) and loose.compromise == :exact

  tight = best_fit(pal, pal.frame, demands, Policy { slack: 6, methods: [:pad] })
  expect tight.frame == Frame(720, 570) and tight.pixel == pal.pixel
}

test "a worse shape doesn't win for lines that it doesn't have" {
  policy = Policy { slack: 5, methods: [:pixel, :crop, :pad] }
  by_32 = Demands { ..any_pixel, width_mod: 32, height_mod: 32 }

  // Square pixels could have 346 lines here, but their best frame is 608x320.
  fit = best_fit(Source(Frame(692, 346), Ratio(10, 11)), Frame(640, 480), by_32, policy)
  expect fit.frame == Frame(640, 320) and fit.compromise == :exact

  // In the source's own pixels the best frame is 320x224, which is further from its shape.
  hdv = Source(Frame(1440, 1080), Ratio(4, 3))
  expect best_fit(hdv, Frame(426, 240), by_32, policy).frame == Frame(416, 224)
}

test "padding uses the nearest shape within the slack" {
  expect best_fit(hd, Frame(1920, 1080), by_16, Policy { slack: 5, methods: [:pad] }).frame
    == Frame(1904, 1072)
  expect best_fit(hd, Frame(1920, 1088), by_16, Policy { slack: 0, methods: [:pad] }).frame
    == Frame(1920, 1088)
}

test "an exact size within the slack beats a larger padded one" {
  expect best_fit(hd, Frame(1920, 1080), by_16, Policy { slack: 7, methods: [:pad] }).frame
    == Frame(1792, 1008)
}

test "a crop is used only outside the protected area, and in the order of preference" {
  croppable = Source { ..hd, protected: hd.frame.center(Frame(1900, 1060)) }
  crop_first = Policy { slack: 5, methods: [:crop, :pad] }
  pad_first = Policy { slack: 5, methods: [:pad, :crop] }
  expect best_fit(croppable, hd.frame, by_16, crop_first).kept
    == Area { left: 1, size: Frame(1918, 1080) }
  expect best_fit(croppable, hd.frame, by_16, pad_first).compromise == :padding
  expect best_fit(hd, hd.frame, by_16, crop_first).compromise == :padding
  expect best_fit(hd, hd.frame, by_16, Policy { slack: 5, methods: [:crop] }) fails :no_fit
}

test "a frame that only needs rounding isn't refused for the crop that it could have had" {
  // 854 columns call for 480.375 rows. A crop would take one row, which is protected.
  even = Demands { width_mod: 2, height_mod: 2 }
  fit = best_fit(hd, Frame(854, 480), even, Policy { slack: 0, methods: [:crop] })
  expect fit.frame == Frame(854, 480) and fit.compromise == :rounding
}

test "a new pixel shape is used only if the device takes it" {
  policy = Policy { slack: 5, methods: [:pixel, :pad] }
  flexible = Demands { ..by_16, max_pixel_term: geometry.max_pixels }
  expect best_fit(hd, hd.frame, flexible, policy).pixel == Ratio(1072, 1071)
  expect best_fit(hd, hd.frame, by_16, policy).compromise == :padding
}

test "if the nearest frames need pixels that the device can't take, one further off is used" {
  coarse = Demands { ..by_16, max_pixel_term: 100 }
  fit = best_fit(hd, hd.frame, coarse, Policy { slack: 5, methods: [:pixel] })
  expect fit.frame == Frame(1856, 1056) and fit.pixel == Ratio(88, 87)
}

test "a size is sought as if the device also demanded the chroma's steps" {
  by_5 = Demands { width_mod: 5, height_mod: 5 }
  (chroma, frame) = each(
    (Chroma.yuv444, Frame(230, 115)),
    (Chroma.yuv422, Frame(230, 115)),
    (Chroma.yuv420, Frame(220, 110)),
  )
  wide = Source { ..Source(Frame(400, 200)), chroma }
  expect best_fit(wide, Frame(230, 230), by_5, exact_only).frame == frame

  tall = Source { ..Source(Frame(200, 400)), chroma: :yuv422 }
  expect best_fit(tall, Frame(230, 230), by_5, exact_only).frame == Frame(110, 220)
}

test "a device has no size if its mod and the step have no multiple in range" {
  source = Source(Frame(65_535, 2))
  widest = Demands { width_mod: 65_535 }
  expect best_fit(source, source.frame, widest, exact_only).frame == source.frame
  expect best_fit(
    Source { ..source, chroma: :yuv420 },
    source.frame,
    widest,
    exact_only,
  ) fails :no_frame
}

test "with padding, any source of any size gets a frame that the device accepts" (
  source: Source,
  target: Frame,
  demands: Demands,
  slack: Percent,
) {
  policy = Policy { slack, methods: [:pixel, :crop, :pad] }
  roomy = Demands { ..demands, max_frame: geometry.largest_frame }
  fit = best_fit(source, target, roomy, policy) catch _ {
    // The only excuse is a picture that's smaller than any frame.
    ideal = target.overlap(source.frame).inscribe(source.stored_shape(geometry.square))
    expect ideal.width.floor() < with_step(roomy.width_mod, step_across(source.chroma))
      or ideal.height.floor() < with_step(roomy.height_mod, step_down(source.chroma))
    return
  }

  expect roomy.accept(fit.frame, fit.pixel) and fit.frame.fits_in(target)
}

// Returns the smallest max that's at most `percent` below the ideal length.
fn limit_below(ideal: Ratio, percent: Int) -> Int {
  (ideal.numerator * (100 - percent)).ceil_div(ideal.denominator * 100)
}

test "with padding, a device is served if its max is within the slack" {
  chroma = each(Chroma.all)
  for seed in 0..500 {
    Case { source, target, demands, policy } = cases.film(u64(seed), chroma)
    ideal = target.overlap(source.frame).inscribe(source.displayed_shape())
    shortfalls = [0, policy.slack / 2, policy.slack]
    for across in shortfalls {
      for down in shortfalls {
        max_frame = Frame(limit_below(ideal.width, across), limit_below(ideal.height, down))
        limited = Demands { ..demands, max_frame }
        fit = best_fit(source, target, limited, Policy { ..policy, methods: [:pad] })
        expect limited.accept(fit.frame, fit.pixel)
      }
    }
  }
}

test "with padding, a device of any width is served at a height that it's tall enough for" {
  chroma = each(Chroma.all)
  for seed in 0..500 {
    Case { source, target, demands, policy } = cases.film(u64(seed), chroma)
    any_width = Frame(65_535, target.height)
    for width in [426, 720, 1280, 1920, 4096] {
      limited = Demands { ..demands, max_frame: Frame(width, target.height) }
      fit = best_fit(source, any_width, limited, Policy { ..policy, methods: [:pad] })
      expect limited.accept(fit.frame, fit.pixel)
    }
  }
}
