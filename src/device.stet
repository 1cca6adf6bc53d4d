// What a device demands of the video that it plays.
import ./chroma { Chroma }
import ./fit { Fit }
import ./geometry { Frame, PixelShape, Pixels }
import ./ratio

pub data Device { name: Text, demands: Demands }

pub fn Device.plays(self, fit: Fit) -> Bool { @demands.accept(fit.frame, fit.pixel) }

pub fn Device.plays_any(self, fits: [Fit]) -> Bool {
  // Other claims call this too, so a slip here would otherwise change them along with the code.
  claim result == any fit in fits { @plays(fit) }

  fits.any(fit => @plays(fit))
}

pub data Demands {
  width_mod: Pixels = 1,  // the width has to be a multiple of this
  height_mod: Pixels = 1,
  max_frame: Frame = geometry.largest_frame,
  // the largest term in a pixel's shape, so 1 allows only square pixels
  max_pixel_term: Pixels = 1,
}

pub fn Demands.accept_pixel(self, pixel: PixelShape) -> Bool {
  pixel.numerator <= @max_pixel_term and pixel.denominator <= @max_pixel_term
}

pub fn Demands.accept(self, frame: Frame, pixel: PixelShape) -> Bool {
  frame.width % @width_mod == 0
    and frame.height % @height_mod == 0
    and frame.fits_in(@max_frame)
    and @accept_pixel(pixel)
}

// Returns demands that accept just what both of these do, or none if no frame is a multiple of
// both.
pub fn Demands.combined(self, other: Demands) -> Demands? {
  claim every frame: Frame, pixel: PixelShape {
    (result is some(both) and both.accept(frame, pixel))
      == (@accept(frame, pixel) and other.accept(frame, pixel))
  }

  Demands {
    width_mod: try common_multiple(@width_mod, other.width_mod),
    height_mod: try common_multiple(@height_mod, other.height_mod),
    max_frame: @max_frame.overlap(other.max_frame),
    max_pixel_term: min(@max_pixel_term, other.max_pixel_term),
  }
}

// Adds the demand that a frame's sides are whole steps. Returns none if no frame's can be.
pub fn Demands.in_steps_of(self, chroma: Chroma) -> Demands? {
  claim every frame: Frame, pixel: PixelShape {
    (result is some(stepped) and stepped.accept(frame, pixel))
      == (@accept(frame, pixel) and chroma.divides(frame))
  }

  @combined(Demands { ..self, width_mod: chroma.across, height_mod: chroma.down })
}

fn common_multiple(a: Pixels, b: Pixels) -> Pixels? {
  claim every n: Pixels {
    (result is some(multiple) and n % multiple == 0) == (n % a == 0 and n % b == 0)
  }

  divisor = a.gcd(b)
  proof ratio.quotients_are_coprime(a, b, divisor)
  prove every n: Pixels { (n % (a / divisor * b) == 0) == (n % a == 0 and n % b == 0) } by {
    is_least_common_multiple(a / divisor, b / divisor, divisor, n)
  }

  Pixels.of(a / divisor * b)
}

proof fn is_least_common_multiple(x: Int, y: Int, divisor: Int, n: Int) {
  require x > 0, y > 0, divisor > 0, n > 0, ratio.are_coprime(x, y)

  spec a = x * divisor
  spec b = y * divisor
  claim (n % (x * b) == 0) == (n % a == 0 and n % b == 0)

  if n % (x * b) == 0 {
    divides(a, n / (x * b) * y, n)
    divides(b, n / (x * b) * x, n)
  } else if n % a == 0 and n % b == 0 {
    // Both quotients times their divisors make n, so n / b to n / a is the fraction x to y.
    prove x * (n / a) * divisor == n and n / b * y * divisor == n
    ratio.is_multiple_of_lowest(x, y, n / b, n / a)
    divides(x * b, n / b / x, n)
  }
}

proof fn divides(factor: Int, times: Int, n: Int) {
  require factor > 0, n == factor * times
  claim n % factor == 0
}
