// Chooses the best size for one target and one set of demands.
import ./device { Demands }
import ./fit { Fit }
import ./geometry { Frame, PixelShape }
import ./ratio { Ratio }
import ./source { Source }
import ./window { Percent, Window }

// What the engineer will put up with.
pub data Policy { slack: Percent }

pub table Refusal | reason: Str {
  no_frame        | "its limits allow no size near this target"
  no_fit          | "no size near this target fits with the compromises allowed"
}

// `lines` is the picture's ideal height in this kind of pixel.
type Candidate { fit: Fit, lines: Ratio }

// Pixels that keep more lines come first, since the other kind may fall far short of the target.
fn Candidate.beats(self, other: Candidate) -> Bool {
  if not @lines.has_value_of(other.lines) { return other.lines.is_below(@lines) }
  @fit.frame.area() > other.fit.frame.area()
}

// Sizes are sought in square pixels, and in the source's own if they're accepted.
fn starting_pixels(source: Source, demands: Demands) -> List<PixelShape> {
  var pixels: List<PixelShape> = [geometry.square]
  if demands.accept_pixel(source.pixel) { pixels.push_unique(source.pixel) }
  pixels
}

pub fn best_fit(source: Source, target: Frame, demands: Demands, policy: Policy) -> Fit {
  var best: Candidate? = none, refusal = Refusal.no_frame
  for pixel in starting_pixels(source, demands) {
    ideal = target.overlap(source.frame).inscribe(source.stored_shape(pixel))
    window = Window.around(ideal, target, demands, policy.slack)
    if not window.is_empty() { refusal = :no_fit }

    fit = exact_fit(source, window, pixel) else continue
    candidate = Candidate { fit, lines: ideal.height }
    if best is some(rival) and not candidate.beats(rival) { continue }
    best = candidate
  }

  best?.fit else fail refusal
}

fn exact_fit(source: Source, window: Window, pixel: PixelShape) -> Fit? {
  unenlarged = window.no_wider_than(source.frame.width).no_taller_than(source.frame.height)
  Fit.exact(source, try unenlarged.exact(source.stored_shape(pixel)), pixel)
}
