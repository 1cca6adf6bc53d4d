const hd = Source(Frame(1920, 1080))

fn padded(source: Source, frame: Frame) -> Fit? { Fit.padded(source, frame, geometry.square) }

test "padding centers the whole picture" {
  expect padded(hd, Frame(1920, 1088))?.picture == Area { top: 4, size: Frame(1920, 1080) }
  expect padded(hd, Frame(864, 480))?.picture == Area { left: 5, size: Frame(853, 480) }
  expect padded(hd, Frame(864, 480))?.compromise == :padding
}

test "a frame that needs less than half a pixel of bar gets none, and isn't exact" {
  expect padded(hd, Frame(853, 480))?.compromise == :rounding
}

test "a frame of just the right shape is exact, whichever method is tried" {
  frame = Frame(1280, 720)
  expect padded(hd, frame)?.compromise == :exact
  expect Fit.cropped(hd, frame, geometry.square)?.compromise == :exact
  expect reshaped(frame, 65_535)?.compromise == :exact
}

test "padding neither enlarges a picture nor loses it" {
  expect padded(hd, Frame(1936, 1088)) is none
  expect padded(Source(Frame(1000, 1)), Frame(16, 16)) is none
}

fn kept(protected: Area, frame: Frame) -> Area? {
  Fit.cropped(Source { ..hd, protected }, frame, geometry.square)?.kept
}

test "a crop is centered, unless the protected area pushes it aside" {
  size = Frame(1440, 1080)
  small = Frame(100, 100)
  expect kept(Area { left: 900, size: small }, Frame(640, 480)) == Area { left: 240, size }
  expect kept(Area { left: 10, size: small }, Frame(640, 480)) == Area { left: 10, size }
  expect kept(Area { left: 1820, size: small }, Frame(640, 480)) == Area { left: 480, size }

  subtitles = Area { top: 980, size: small }
  expect kept(subtitles, Frame(1920, 1072)) == Area { top: 8, size: Frame(1920, 1072) }
}

test "a crop may touch the protected area, but not enter it" {
  expect kept(Area { size: Frame(1440, 1080) }, Frame(640, 480)) is not none
  expect kept(Area { size: Frame(1441, 1080) }, Frame(640, 480)) is none
}

test "a crop doesn't enlarge what's left" {
  expect kept(Area { size: Frame(1, 1) }, Frame(1920, 1088)) is none

  // In square pixels, this would stretch 640 of the source's columns over 720.
  dvd = Source { ..Source(Frame(720, 480), Ratio(32, 27)), protected: Area { size: Frame(1, 1) } }
  expect Fit.cropped(dvd, Frame(720, 456), geometry.square) is none
}

fn reshaped(frame: Frame, limit: Pixels) -> Fit? { Fit.reshaped(hd, frame, geometry.square, limit) }

test "a new pixel shape is as near as the limit allows, and isn't called exact" {
  expect reshaped(Frame(1904, 1072), 65_535)?.pixel == Ratio(1072, 1071)
  expect reshaped(Frame(1904, 1072), 65_535)?.compromise == :new_pixel(geometry.square)
  expect reshaped(Frame(1904, 1072), 1000)?.pixel == Ratio(1000, 999)
}

test "a pixel shape that leaves more than half a pixel of distortion is refused" {
  expect reshaped(Frame(1904, 1072), 255) is none
  expect reshaped(Frame(853, 480), 1)?.compromise == :rounding
  expect reshaped(Frame(852, 480), 1) is none
}

test "a new pixel shape doesn't excuse enlarging" {
  expect reshaped(Frame(1920, 1088), 65_535) is none
}

test "the source's pixel in lower terms isn't a new shape" {
  source = Source(Frame(61, 2), Ratio(22, 2))
  fit = Fit.reshaped(source, source.frame, geometry.square, 22)
  expect fit?.pixel == Ratio(11, 1) and fit?.compromise == :exact
  expect Fit.reshaped(source, Frame(30, 1), source.pixel, 22)?.compromise == :rounding
}
