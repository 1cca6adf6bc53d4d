// The film that the ladder is made from.
import ./chroma { Chroma, Step }
import ./geometry { Area, Frame, Offset, PixelShape }
import ./ratio { Ratio }

// An edge of the picture.
pub type Side = top | bottom | left | right

// `chroma` is how the film is cut and encoded. Its own sides needn't be whole steps.
pub data Source {
  frame: Frame,
  pixel: PixelShape,
  protected: Area,
  chroma: Chroma = :yuv444,
  cut_from: Side? = none,  // the side that a crop should take its cut from
} where frame.holds(protected)

// Returns a source whose whole picture is protected.
pub fn Source.new(frame: Frame, pixel: PixelShape = geometry.square) -> Source {
  Source { frame, pixel, protected: Area { size: frame } }
}

pub fn Source.displayed_shape(self) -> Ratio { @frame.displayed_shape(@pixel) }

// Returns the ratio of columns to rows at which pixels of this shape show the film undistorted.
pub fn Source.stored_shape(self, pixel: PixelShape) -> Ratio {
  claim every frame: Frame {
    frame.shape().has_value_of(result)
      == frame.displayed_shape(pixel).has_value_of(@displayed_shape())
  }

  shape = @displayed_shape()
  stored = Ratio(shape.numerator * pixel.denominator, shape.denominator * pixel.numerator)
  lowest = stored.reduced()
  prove every frame: Frame {
    frame.shape().has_value_of(lowest) == frame.shape().has_value_of(stored)
  } by {
    ratio.equals_compare_alike(lowest, stored, frame.shape())
  }

  lowest
}

// Places an area of this size, by whole steps, as near its preferred place as it can be while it
// covers the protected area.
pub fn Source.keep(self, size: Frame) -> Area? {
  require size.fits_in(@frame)

  Area { left, top, .. } = @preferred_place(size)
  Area {
    left: try move_between(left, @protected.right() - size.width, @protected.left, @chroma.across),
    top: try move_between(top, @protected.bottom() - size.height, @protected.top, @chroma.down),
    size,
  }
}

// Centers an area of this size, but leaves all of one pair's cut on the side to cut from.
fn Source.preferred_place(self, size: Frame) -> Area {
  require size.fits_in(@frame)

  centered = @chroma.center(size, @frame)
  side = @cut_from else return centered
  match side {
    :top => Area { ..centered, top: (@frame.height - size.height).round_down(@chroma.down) }
    :bottom => Area { ..centered, top: 0 }
    :left => Area { ..centered, left: (@frame.width - size.width).round_down(@chroma.across) }
    :right => Area { ..centered, left: 0 }
  }
}

// Moves the offset by the fewest whole steps that put it in the range. Returns none if none do.
fn move_between(offset: Offset, low: Int, high: Offset, step: Step) -> Offset? {
  (first, last) = (max(low, 0).round_up(step), high.round_down(step))
  if first > last { none } else { offset.clamp(first, last) }
}

const dvd = Source(Frame(720, 480), Ratio(32, 27))

expect dvd.stored_shape(geometry.square) == Ratio(16, 9)
expect dvd.stored_shape(dvd.pixel) == Ratio(3, 2)
