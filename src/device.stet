// What a device demands of the video that it plays.
import ./geometry { Frame, PixelShape, Pixels }

pub data Device { name: Text, demands: Demands }

pub data Demands {
  width_step: Pixels = 1,  // the width has to be a multiple of this
  height_step: Pixels = 1,
  max_frame: Frame = geometry.largest_frame,
  // the largest term in a pixel's shape, so 1 allows only square pixels
  max_pixel_term: Pixels = 1,
}

pub fn Demands.accept_pixel(self, pixel: PixelShape) -> Bool {
  pixel.numerator <= @max_pixel_term and pixel.denominator <= @max_pixel_term
}

pub fn Demands.accept(self, frame: Frame, pixel: PixelShape) -> Bool {
  frame.width % @width_step == 0
    and frame.height % @height_step == 0
    and frame.fits_in(@max_frame)
    and @accept_pixel(pixel)
}

// Returns demands that accept just what both of these do, or none if no frame is a multiple of
// both.
pub fn Demands.combined(self, other: Demands) -> Demands? {
  Demands {
    width_step: try common_multiple(@width_step, other.width_step),
    height_step: try common_multiple(@height_step, other.height_step),
    max_frame: @max_frame.overlap(other.max_frame),
    max_pixel_term: min(@max_pixel_term, other.max_pixel_term),
  }
}

fn common_multiple(a: Pixels, b: Pixels) -> Pixels? { Pixels.of(a / a.gcd(b) * b) }
