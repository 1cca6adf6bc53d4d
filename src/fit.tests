const hd = Source { frame: Frame(1920, 1080) }

fn padded(source: Source, frame: Frame) -> Fit? { Fit.padded(source, frame, geometry.square) }

test "padding centers the whole picture" {
  expect padded(hd, Frame(1920, 1088))?.picture == Area { top: 4, size: Frame(1920, 1080) }
  expect padded(hd, Frame(864, 480))?.picture == Area { left: 5, size: Frame(853, 480) }
  expect padded(hd, Frame(864, 480))?.compromise == :padding
}

test "a frame that needs less than half a pixel of bar gets none, and isn't exact" {
  expect padded(hd, Frame(853, 480))?.compromise == :rounding
}

test "padding neither enlarges a picture nor loses it" {
  expect padded(hd, Frame(1936, 1088)) is none
  expect padded(Source { frame: Frame(1000, 1) }, Frame(16, 16)) is none
}
