// The film that the ladder is made from.
import ./geometry { Frame, PixelShape }
import ./ratio { Ratio }

pub data Source { frame: Frame, pixel: PixelShape = geometry.square }

pub fn Source.displayed_shape(self) -> Ratio { @frame.displayed_shape(@pixel) }

// Returns the ratio of columns to rows at which pixels of this shape show the film undistorted.
pub fn Source.stored_shape(self, pixel: PixelShape) -> Ratio {
  shape = @displayed_shape()
  Ratio(shape.numerator * pixel.denominator, shape.denominator * pixel.numerator).reduced()
}

const dvd = Source { frame: Frame(720, 480), pixel: Ratio(32, 27) }

expect dvd.stored_shape(geometry.square) == Ratio(16, 9)
expect dvd.stored_shape(dvd.pixel) == Ratio(3, 2)
