// How a source is placed in a frame. Only this module makes a Fit, so its claims hold for every
// size that's printed.
import ./geometry { Frame, PixelShape }
import ./source { Source }

pub type Compromise = exact

pub type Fit {
  pub readonly source: Source,
  pub readonly frame: Frame,
  pub readonly pixel: PixelShape,
  pub readonly compromise: Compromise,
}
  // An exact size is displayed in the source's shape.
  claim if @compromise is :exact { has_shape_of(@source, @frame, @pixel) }
  // No picture is enlarged.
  claim @frame.width <= @source.frame.width and @frame.height <= @source.frame.height

pub spec fn has_shape_of(source: Source, frame: Frame, pixel: PixelShape) -> Bool {
  (frame.width * pixel.numerator) * (source.frame.height * source.pixel.denominator)
    == (frame.height * pixel.denominator) * (source.frame.width * source.pixel.numerator)
}

pub fn Fit.exact(source: Source, frame: Frame, pixel: PixelShape) -> Fit {
  require frame.displayed_shape(pixel).has_value_of(source.displayed_shape())
  require frame.fits_in(source.frame)

  Fit { source, frame, pixel, compromise: :exact }
}
