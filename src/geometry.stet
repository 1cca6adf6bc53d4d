// Sizes and shapes, in stored pixels.
import ./ratio { Ratio }

// Video formats keep a frame's sides, and the terms of a pixel's shape, in at most 16 bits.
pub const max_pixels = 65_535

pub type Pixels = Int where 1 <= it <= max_pixels

pub data Frame { width: Pixels, height: Pixels }

pub Frame is Shown {
  fn text(self) -> Text { "{@width}x{@height}" }
}

pub fn Frame.new(width: Pixels, height: Pixels) -> Frame { Frame { width, height } }

pub const largest_frame = Frame(max_pixels, max_pixels)

// A target of any width, such as 720p, is a box as wide as a frame can be. So 65535x720 is the same
// target.
pub fn Frame.of_any_width(height: Pixels) -> Frame { Frame(max_pixels, height) }

pub fn Frame.has_any_width(self) -> Bool { @width == max_pixels }

pub fn Frame.area(self) -> Int { @width * @height }

pub fn Frame.fits_in(self, other: Frame) -> Bool {
  @width <= other.width and @height <= other.height
}

// Returns the largest frame that fits in both.
pub fn Frame.overlap(self, other: Frame) -> Frame {
  Frame(min(@width, other.width), min(@height, other.height))
}

pub fn Frame.shape(self) -> Ratio { Ratio(@width, @height) }

pub fn Frame.transposed(self) -> Frame { Frame(@height, @width) }

pub type Offset = Int where 0 <= it <= max_pixels

// A rectangle, placed from the top left corner of a frame.
pub data Area { left: Offset = 0, top: Offset = 0, size: Frame }

pub fn Area.right(self) -> Int { @left + @size.width }

pub fn Area.bottom(self) -> Int { @top + @size.height }

pub fn Frame.holds(self, area: Area) -> Bool { area.right() <= @width and area.bottom() <= @height }

// An odd spare pixel goes to the right, or to the bottom.
pub fn Frame.center(self, size: Frame) -> Area {
  require size.fits_in(self)

  Area { left: (@width - size.width) / 2, top: (@height - size.height) / 2, size }
}

// The ratio of a pixel's width to its height, when it's displayed.
pub type PixelShape = Ratio where it.numerator <= max_pixels and it.denominator <= max_pixels

pub const square: PixelShape = Ratio(1, 1)

pub fn Frame.displayed_shape(self, pixel: PixelShape) -> Ratio {
  Ratio(@width * pixel.numerator, @height * pixel.denominator)
}

// How well a frame suits a shape. For one frame, a crop, padding and a new pixel shape all make up
// for the same mismatch, so it measures them all.
pub type Nearness { mismatch: Ratio, area: Int }
  claim @mismatch.numerator >= @mismatch.denominator

pub spec fn Nearness.is_perfect(self) -> Bool { @mismatch.numerator == @mismatch.denominator }

pub fn Frame.nearness(self, shape: Ratio) -> Nearness {
  claim result.is_perfect() == @shape().has_value_of(shape)

  Nearness { mismatch: @shape().mismatch(shape), area: @area() }
}

pub fn Nearness.beats(self, other: Nearness) -> Bool {
  if @mismatch.has_value_of(other.mismatch) { return @area > other.area }
  @mismatch.is_below(other.mismatch)
}

// A size whose sides needn't be whole numbers of pixels.
pub data Extent { width: Ratio, height: Ratio }

// Returns the largest size of exactly this shape that fits in the frame.
pub fn Frame.inscribe(self, shape: Ratio) -> Extent {
  if shape.is_below(@shape()) {
    Extent { width: Ratio(@height * shape.numerator, shape.denominator), height: Ratio(@height, 1) }
  } else {
    Extent { width: Ratio(@width, 1), height: Ratio(@width * shape.denominator, shape.numerator) }
  }
}

// The solver's claims measure from this size. It has the shape, and touches two sides of the frame.
pub proof fn inscribed_is_largest(frame: Frame, shape: Ratio) {
  claim if frame.inscribe(shape) returns size {
    Extent { width, height } = size
    spare_width = frame.width * width.denominator - width.numerator
    spare_height = frame.height * height.denominator - height.numerator
    min(spare_width, spare_height) == 0
      and width.numerator * height.denominator * shape.denominator
        == height.numerator * width.denominator * shape.numerator
  }
}

expect Frame(720, 480).displayed_shape(Ratio(32, 27)).reduced() == Ratio(16, 9)
expect Frame(1280, 720).inscribe(Ratio(4, 3)).width.reduced() == Ratio(960, 1)
expect Frame(1280, 720).inscribe(Ratio(12, 5)).height.reduced() == Ratio(1600, 3)
