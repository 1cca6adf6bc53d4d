// Chooses the best size for one target and one set of demands.
import ./device { Demands }
import ./fit { Fit, is_starting_pixel }
import ./geometry { Frame, Nearness, PixelShape }
import ./ratio { Ratio }
import ./source { Source }
import ./window { Percent, Window }

// A way to put the picture in a frame of the wrong shape.
pub type Method = pixel | crop | pad

// What the engineer will put up with. Of the methods that suit a frame, the first is used.
pub data Policy { slack: Percent, methods: List<Method> }

pub table Refusal | reason: Str {
  no_frame        | "its limits allow no size near this target"
  no_fit          | "no size near this target fits with the compromises allowed"
}

type Candidate {
  fit: Fit,
  lines: Ratio,  // the picture's ideal height, in the pixels that the search started from
  nearness: Nearness,
}

fn Candidate.beats(self, other: Candidate, slack: Percent) -> Bool {
  if @falls_short_of(other, slack) { return false }
  other.falls_short_of(self, slack) or @nearness.beats(other.nearness)
}

// One kind of pixel may lose many lines that the other keeps, and a better shape isn't worth that.
fn Candidate.falls_short_of(self, other: Candidate, slack: Percent) -> Bool {
  @lines.is_below(other.lines)
    and @fit.frame.height * 100 * other.lines.denominator < other.lines.numerator * (100 - slack)
}

// Sizes are sought in square pixels, and in the source's own if they're accepted.
fn starting_pixels(source: Source, demands: Demands) -> List<PixelShape> {
  var pixels: List<PixelShape> = [geometry.square]
  if demands.accept_pixel(source.pixel) { pixels.push_unique(source.pixel) }
  pixels
}

pub fn best_fit(source: Source, target: Frame, demands: Demands, policy: Policy) -> Fit {
  claim if succeeds {
    is_size_for(result, source, target, policy) and meets_limits(result, demands)
  }

  var best: Candidate? = none, refusal = Refusal.no_frame
  for pixel in starting_pixels(source, demands) {
    shape = source.stored_shape(pixel)
    ideal = target.overlap(source.frame).inscribe(shape)
    window = Window.around(ideal, target, demands, policy.slack)
    if not window.is_empty() { refusal = :no_fit }

    search = Search { source, pixel, demands, methods: policy.methods }
    fit = search.run(window) else continue
    candidate = Candidate { fit, lines: ideal.height, nearness: fit.frame.nearness(shape) }
    if best is some(rival) and not candidate.beats(rival, policy.slack) { continue }
    best = candidate
  }

  best?.fit else fail refusal
}

pub spec fn meets_limits(fit: Fit, demands: Demands) -> Bool {
  fit.frame.width % demands.width_step == 0
    and fit.frame.height % demands.height_step == 0
    and fit.frame.width <= demands.max_frame.width
    and fit.frame.height <= demands.max_frame.height
    and max(fit.pixel.numerator, fit.pixel.denominator) <= demands.max_pixel_term
}

pub spec fn is_size_for(fit: Fit, source: Source, target: Frame, policy: Policy) -> Bool {
  fit.source == source
    and fit.frame.width <= target.width
    and fit.frame.height <= target.height
    and is_allowed(fit, policy.methods)
}

spec fn is_allowed(fit: Fit, methods: [Method]) -> Bool {
  match fit.compromise {
    :exact => true
    :rounding => not methods.is_empty()
    :new_pixel(_) => methods.has(:pixel)
    :crop => methods.has(:crop)
    :padding => methods.has(:pad)
  }
}

// A search that starts from one kind of pixel.
type Search { source: Source, pixel: PixelShape, demands: Demands, methods: [Method] }
  claim is_starting_pixel(@pixel, @source) and @demands.accept_pixel(@pixel)

spec fn Search.allows(self, fit: Fit) -> Bool {
  fit.source == @source and @demands.accept_pixel(fit.pixel) and is_allowed(fit, @methods)
}

fn Search.run(self, window: Window) -> Fit? {
  claim if result is some(fit) { window.has(fit.frame) and @allows(fit) }

  shape = @source.stored_shape(@pixel)
  unenlarged = window.no_wider_than(@source.frame.width).no_taller_than(@source.frame.height)
  if unenlarged.exact(shape) is some(frame) { return Fit.exact(@source, frame, @pixel) }
  if @methods.is_empty() { return none }

  window.first_by_nearness(shape, frame => @place_in(frame))
}

fn Search.place_in(self, frame: Frame) -> Fit? {
  claim if result is some(fit) { fit.frame == frame and @allows(fit) }

  for method in @methods {
    fit = match method {
      :pixel => Fit.reshaped(@source, frame, @pixel, @demands.max_pixel_term)
      :crop => Fit.cropped(@source, frame, @pixel)
      :pad => Fit.padded(@source, frame, @pixel)
    }

    if fit is not none { return fit }
  }

  none
}
