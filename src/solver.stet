// Chooses the best size for one target and one set of demands.
import ./device { Demands }
import ./fit { Fit }
import ./geometry { Frame, PixelShape, Pixels }
import ./ratio { Ratio }
import ./source { Source }
import ./window { Percent, Side, Window }

// A way to put the picture in a frame of the wrong shape.
pub type Method = pixel | crop | pad

// What the engineer will put up with. Where methods tie, the earlier one is used.
pub data Policy { slack: Percent, methods: List<Method> }

pub table Refusal | reason: Str {
  no_frame        | "its limits allow no size near this target"
  no_fit          | "no size near this target fits with the compromises allowed"
}

type Candidate {
  fit: Fit,
  lines: Ratio,     // the picture's ideal height, in the pixels that the search started from
  mismatch: Ratio,  // between the frame's shape and the ideal one, which measures any compromise
}

// Pixels that keep more lines come first, since the other kind may fall far short of the target.
fn Candidate.beats(self, other: Candidate) -> Bool {
  if not @lines.has_value_of(other.lines) { return other.lines.is_below(@lines) }
  if not @mismatch.has_value_of(other.mismatch) { return @mismatch.is_below(other.mismatch) }
  @fit.frame.area() > other.fit.frame.area()
}

// Sizes are sought in square pixels, and in the source's own if they're accepted.
fn starting_pixels(source: Source, demands: Demands) -> List<PixelShape> {
  var pixels: List<PixelShape> = [geometry.square]
  if demands.accept_pixel(source.pixel) { pixels.push_unique(source.pixel) }
  pixels
}

pub fn best_fit(source: Source, target: Frame, demands: Demands, policy: Policy) -> Fit {
  var best: Candidate? = none, refusal = Refusal.no_frame
  for pixel in starting_pixels(source, demands) {
    shape = source.stored_shape(pixel)
    ideal = target.overlap(source.frame).inscribe(shape)
    window = Window.around(ideal, target, demands, policy.slack)
    if not window.is_empty() { refusal = :no_fit }

    search = Search { source, pixel, window, max_pixel_term: demands.max_pixel_term }
    for fit in search.fits(policy.methods) {
      candidate = Candidate {
        fit,
        lines: ideal.height,
        mismatch: fit.frame.shape().mismatch(shape),
      }

      if best is some(rival) and not candidate.beats(rival) { continue }
      best = candidate
    }
  }

  best?.fit else fail refusal
}

// A search of one window, in one kind of pixel.
type Search { source: Source, pixel: PixelShape, window: Window, max_pixel_term: Pixels }

// Returns the exact fit, or else each method's nearest fit on each side.
fn Search.fits(self, methods: [Method]) -> List<Fit> {
  shape = @source.stored_shape(@pixel)
  if @within_source().exact(shape) is some(frame) { return [Fit.exact(@source, frame, @pixel)] }

  var fits = List<Fit>()
  for method in methods {
    for side in Side.all {
      frame = @unenlarged(method, side).nearest(shape, side) else continue
      if @apply(method, frame) is some(fit) { fits.push(fit) }
    }
  }

  fits
}

fn Search.within_source(self) -> Window {
  @window.no_wider_than(@source.frame.width).no_taller_than(@source.frame.height)
}

// Leaves out the frames on this side in which the method would enlarge the picture.
fn Search.unenlarged(self, method: Method, side: Side) -> Window {
  full_size = @source.frame.inscribe(@source.stored_shape(@pixel))
  match (method, side) {
    (:pixel, _) => @within_source()
    // The frame's height sets the scale.
    (:pad, :wider) | (:crop, :narrower) => @window.no_taller_than(full_size.height.floor())
    // Its width does.
    (:pad, :narrower) | (:crop, :wider) => @window.no_wider_than(full_size.width.floor())
  }
}

fn Search.apply(self, method: Method, frame: Frame) -> Fit? {
  match method {
    :pixel => Fit.reshaped(@source, frame, @pixel, @max_pixel_term)
    :crop => Fit.cropped(@source, frame, @pixel)
    :pad => Fit.padded(@source, frame, @pixel)
  }
}
