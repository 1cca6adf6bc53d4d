const hd = Source(Frame(1920, 1080))

fn padded(source: Source, frame: Frame) -> Fit? { Fit.padded(source, frame, geometry.square) }

test "padding centers the whole picture" {
  expect padded(hd, Frame(1920, 1088))?.picture == Area { top: 4, size: Frame(1920, 1080) }
  expect padded(hd, Frame(864, 480))?.picture == Area { left: 5, size: Frame(853, 480) }
  expect padded(hd, Frame(864, 480))?.compromise == :padding
}

test "a frame that needs less than half a pixel of bar gets none, and isn't exact" {
  expect padded(hd, Frame(853, 480))?.compromise == :rounding
}

test "a frame of just the right shape is exact, whichever method is tried" {
  frame = Frame(1280, 720)
  expect padded(hd, frame)?.compromise == :exact
  expect Fit.cropped(hd, frame, geometry.square)?.compromise == :exact
  expect reshaped(frame, 65_535)?.compromise == :exact
}

test "padding neither enlarges a picture nor loses it" {
  expect padded(hd, Frame(1936, 1088)) is none
  expect padded(Source(Frame(1000, 1)), Frame(16, 16)) is none
}

fn kept(protected: Area, frame: Frame) -> Area? {
  Fit.cropped(Source { ..hd, protected }, frame, geometry.square)?.kept
}

test "a crop is centered, unless the protected area pushes it aside" {
  size = Frame(1440, 1080)
  small = Frame(100, 100)
  expect kept(Area { left: 900, size: small }, Frame(640, 480)) == Area { left: 240, size }
  expect kept(Area { left: 10, size: small }, Frame(640, 480)) == Area { left: 10, size }
  expect kept(Area { left: 1820, size: small }, Frame(640, 480)) == Area { left: 480, size }

  subtitles = Area { top: 980, size: small }
  expect kept(subtitles, Frame(1920, 1072)) == Area { top: 8, size: Frame(1920, 1072) }
}

test "a crop may touch the protected area, but not enter it" {
  expect kept(Area { size: Frame(1440, 1080) }, Frame(640, 480)) is not none
  expect kept(Area { size: Frame(1441, 1080) }, Frame(640, 480)) is none
}

test "a crop doesn't enlarge what's left" {
  expect kept(Area { size: Frame(1, 1) }, Frame(1920, 1088)) is none

  // In square pixels, this would stretch 640 of the source's columns over 720.
  dvd = Source { ..Source(Frame(720, 480), Ratio(32, 27)), protected: Area { size: Frame(1, 1) } }
  expect Fit.cropped(dvd, Frame(720, 456), geometry.square) is none
}

fn reshaped(frame: Frame, limit: Pixels) -> Fit? { Fit.reshaped(hd, frame, limit) }

test "a new pixel shape is as near as the limit allows, and isn't called exact" {
  expect reshaped(Frame(1904, 1072), 65_535)?.pixel == Ratio(1072, 1071)
  expect reshaped(Frame(1904, 1072), 65_535)?.compromise == :new_pixel
  expect reshaped(Frame(1904, 1072), 1000)?.pixel == Ratio(1000, 999)
}

test "a pixel shape that leaves more than half a pixel of distortion is refused" {
  expect reshaped(Frame(1904, 1072), 255) is none
  expect reshaped(Frame(853, 480), 1)?.compromise == :rounding
  expect reshaped(Frame(852, 480), 1) is none
}

test "a new pixel shape doesn't excuse enlarging" {
  expect reshaped(Frame(1920, 1088), 65_535) is none
}

test "the source's pixel in lower terms isn't a new shape" {
  source = Source(Frame(61, 2), Ratio(22, 2))
  fit = Fit.reshaped(source, source.frame, 22)
  expect fit?.pixel == Ratio(11, 1) and fit?.compromise == :exact
  expect Fit.reshaped(source, Frame(30, 1), 22)?.compromise == :rounding
}

fn film(width: Pixels, height: Pixels, chroma: Chroma) -> Source {
  Source { ..Source(Frame(width, height)), chroma }
}

test "bars are whole steps, with an odd one at the right or the bottom" {
  (in_420, in_422) = (film(1920, 1080, :yuv420), film(1920, 1080, :yuv422))
  expect padded(in_420, Frame(864, 480))?.picture == Area { left: 4, size: Frame(854, 480) }
  expect padded(in_422, Frame(864, 480))?.picture == Area { left: 4, size: Frame(854, 480) }
  expect padded(in_420, Frame(1280, 726))?.picture == Area { top: 2, size: Frame(1280, 720) }
  expect padded(in_422, Frame(1280, 726))?.picture == Area { top: 3, size: Frame(1280, 720) }
}

test "a tie keeps more picture, unless the step is 2 and that would enlarge it" {
  expect padded(film(1920, 1080, :yuv420), Frame(848, 480))?.picture.size == Frame(848, 478)
  expect padded(film(1920, 817, :yuv420), hd.frame)?.picture.size == Frame(1920, 816)
  expect padded(film(1919, 1080, :yuv422), hd.frame)?.picture.size == Frame(1918, 1080)
  expect padded(film(1920, 1, :yuv420), hd.frame) is none

  // Six square columns call for 7.5 rows, and the source has 7. That's a tie only in steps of 1.
  narrow = Source { ..film(7, 7, each(Chroma.all)), pixel: Ratio(4, 5) }
  expect padded(narrow, Frame(6, 10)) is none
}

fn kept_in_420(source: Frame, protected: Area, frame: Frame) -> Area? {
  Fit.cropped(Source { ..Source(source), protected, chroma: :yuv420 }, frame, geometry.square)?.kept
}

test "a crop moves aside by whole steps, or doesn't suit the frame" {
  (flat, frame, size) = (Frame(1998, 1080), Frame(656, 352), Frame(1998, 1072))
  most = Frame(1998, 1060)
  expect kept_in_420(flat, Area { top: 10, size: most }, frame) == Area { top: 4, size }
  expect kept_in_420(flat, Area { top: 3, size: most }, frame) == Area { top: 2, size }
  expect kept_in_420(flat, Area { top: 17, size: most }, frame) == Area { top: 6, size }
  expect kept_in_420(flat, Area { top: 3, size }, frame) is none
}

test "cuts of whole steps leave an odd side odd" {
  middle = Area { left: 900, size: Frame(1, 1) }
  expect kept_in_420(Frame(1919, 1080), middle, Frame(640, 480))
    == Area { left: 238, size: Frame(1441, 1080) }
}

fn kept_from(side: Side, protected: Area, chroma: Chroma, frame: Frame) -> Area? {
  Fit.cropped(Source { ..hd, protected, chroma, cut_from: side }, frame, geometry.square)?.kept
}

test "a cut is all on the chosen side, and the other pair's is still centered" {
  (side, left, top) =
    each((Side.top, 4, 8), (Side.bottom, 4, 0), (Side.left, 8, 4), (Side.right, 0, 4))
  (middle, chroma) = (hd.frame.center(Frame(100, 100)), each(Chroma.all))
  (narrow, low) = (Frame(1912, 1080), Frame(1920, 1072))
  expect kept_from(side, middle, chroma, narrow) == Area { left, size: narrow }
  expect kept_from(side, middle, chroma, low) == Area { top, size: low }
}

test "the chosen side gives the whole steps that aren't protected, and its opposite the rest" {
  (protected, size) = (Area { top: 7, size: Frame(1920, 1070) }, Frame(1920, 1072))
  expect kept_from(:top, protected, :yuv444, size) == Area { top: 7, size }
  expect kept_from(:bottom, protected, :yuv444, size) == Area { top: 5, size }
  expect kept_from(each(Side.top, :bottom), protected, :yuv420, size) == Area { top: 6, size }
}

test "a side that's protected up to its edge loses nothing" {
  (subtitles, size) = (Area { top: 980, size: Frame(1920, 100) }, Frame(1920, 1072))
  expect kept_from(:bottom, subtitles, each(Chroma.all), size) == Area { top: 8, size }
}

test "rounding and new pixel shapes may be half a step out, across or down" {
  // This is 1.8 columns, or just one row, from 16:9.
  frame = Frame(1904, 1072)
  source = Source { ..hd, chroma: each(Chroma.all) }
  is_near = source.chroma is :yuv420
  expect (Fit.scaled(source, frame, geometry.square) is not none) == is_near
  expect (Fit.reshaped(source, frame, 255) is not none) == is_near

  upright = film(1080, 1920, source.chroma)
  expect (Fit.scaled(upright, frame.transposed(), geometry.square) is none)
    == (source.chroma is :yuv444)
}
