// Chooses the best size for one target and one set of demands.
import ./device { Demands }
import ./fit { Fit, is_within_half_a_step, skew }
import ./geometry { Extent, Frame, Nearness, PixelShape, Pixels }
import ./ratio { Ratio }
import ./source { Source }
import ./window { Percent, Window, exact_is_nearest, is_close, is_nearer, is_within_slack }

// A way to put the picture in a frame of the wrong shape.
pub type Method = pixel | crop | pad

// What the engineer will put up with. Of the methods that suit a frame, the first is used.
pub data Policy { slack: Percent, methods: List<Method> }

pub table Refusal | reason: Str {
  no_frame        | "its limits allow no size near this target"
  no_fit          | "no size near this target fits with the compromises allowed"
}

// The reason to give when two searches were both refused, in two boxes or two kinds of pixel. The
// device's limits are blamed only if neither search had a frame to try.
table overall_refusal(first: Refusal, second: Refusal) -> Refusal {
  :no_frame | :no_frame => :no_frame
  _         | _         => :no_fit
}

type Candidate {
  fit: Fit,
  lines: Ratio,  // the picture's ideal height, in the pixels that the search started from
  nearness: Nearness,
}
  claim if @nearness.is_perfect() { @fit.compromise is :exact }

fn Candidate.beats(self, other: Candidate, slack: Percent) -> Bool {
  claim if result and other.nearness.is_perfect() { is_exact_or_taller(@fit, other.fit.frame) }
  claim if not result and @nearness.is_perfect() { is_exact_or_taller(other.fit, @fit.frame) }

  if @falls_short_of(other, slack) { return false }
  other.falls_short_of(self, slack) or @nearness.beats(other.nearness)
}

// One kind of pixel may lose many lines that the other keeps, and a better shape isn't worth that.
fn Candidate.falls_short_of(self, other: Candidate, slack: Percent) -> Bool {
  @lines.is_below(other.lines)
    and @fit.picture.size.height < other.fit.picture.size.height
    and @fit.frame.height * 100 * other.lines.denominator < other.lines.numerator * (100 - slack)
}

// What a search in one kind of pixel comes to.
type Outcome = found(Candidate) | refused(Refusal)

fn Outcome.fit_or_fail(self) -> Fit {
  match self {
    :found(best) => best.fit
    :refused(refusal) => fail refusal
  }
}

// A tie goes to square pixels.
fn better_outcome(square: Outcome, own: Outcome, slack: Percent) -> Outcome {
  match (square, own) {
    (:found(rival), :found(candidate)) => if candidate.beats(rival, slack) { own } else { square }
    (:found(_), :refused(_)) => square
    (:refused(_), :found(_)) => own
    (:refused(first), :refused(second)) => :refused(overall_refusal(first, second))
  }
}

// The pixels that a search may start from. Unlike `fit.is_usual`, this compares terms, because a
// device limits them. If it takes 11:1 but not a source's 22:2, only square pixels are searched.
spec fn is_starting_pixel(pixel: PixelShape, source: Source) -> Bool {
  pixel == Ratio(1, 1) or pixel == source.pixel
}

pub fn best_fit(source: Source, target: Frame, demands: Demands, policy: Policy) -> Fit {
  claim if succeeds {
    is_size_for(result, source, target, policy) and meets_limits(result, demands)
  }

  // A narrower box is only a last resort, so what `best_in_box` claims of its choice holds here.
  claim if best_in_box(source, target, demands, policy) returns best { succeeds and result == best }

  best_in_box(source, target, demands, policy) catch first {
    box = narrower_box(target, demands.max_frame) else fail first
    best_in_box(source, box, demands, policy) catch second { fail overall_refusal(first, second) }
  }
}

// For when the reason doesn't matter. A spec function can call this too, where a proof couldn't
// suppose that `best_fit` returns.
pub fn best_fit_if_any(source: Source, target: Frame, demands: Demands, policy: Policy) -> Fit? {
  best_fit(source, target, demands, policy) catch Refusal(_) { return none }
}

// A target of any width can be narrowed to the width of a device that's tall enough for it.
fn narrower_box(target: Frame, max_frame: Frame) -> Frame? {
  if not target.has_any_width() or max_frame.height < target.height { return none }
  if max_frame.width < target.width { Frame(max_frame.width, target.height) } else { none }
}

// At a target of any width, a device that's tall enough is never refused if it would be served in a
// box of its own width.
pub proof fn any_width_loses_no_device(
  source: Source,
  lines: Pixels,
  demands: Demands,
  policy: Policy,
) {
  require lines <= demands.max_frame.height

  claim if best_fit(source, Frame(demands.max_frame.width, lines), demands, policy) returns _ {
    not (best_fit(source, Frame.of_any_width(lines), demands, policy) fails _)
  }
}

// Seeks a size near the largest of the film's shape that fits both the target and the source.
fn best_in_box(source: Source, target: Frame, demands: Demands, policy: Policy) -> Fit {
  claim if succeeds {
    is_size_for(result, source, target, policy) and meets_limits(result, demands)
  }

  // In either kind of pixel, an exact size is only given up for a picture with more lines.
  claim every frame: Frame, pixel: PixelShape {
    if is_starting_pixel(pixel, source)
        and would_do(frame, pixel, source, target, demands, policy.slack) {
      succeeds and is_exact_or_taller(result, frame)
    }
  }

  // The next two leave out a choice between two kinds of pixel, where a nearer shape may lose for
  // having too few lines.
  spec is_square_only = source.pixel == geometry.square or not demands.accept_pixel(source.pixel)

  // Nobody gets a compromise or a refusal when an exact size would do.
  claim every frame: Frame {
    if is_square_only and would_do(frame, geometry.square, source, target, demands, policy.slack) {
      succeeds and is_as_good_as(result, frame)
    }
  }

  // Nor does anybody get a refusal or a worse shape when an allowed method suits a nearer frame.
  spec in_square = Search { source, pixel: geometry.square, demands, methods: policy.methods }
  spec true_shape = source.stored_shape(geometry.square)
  spec ideal_size = target.overlap(source.frame).inscribe(true_shape)
  claim every frame: Frame {
    if is_square_only
        and source.chroma.divides(frame)
        and is_close(frame, ideal_size, target, demands, policy.slack)
        and not frame.shape().has_value_of(true_shape)
        and in_square.place_in(frame) is not none {
      succeeds and not is_nearer(frame, result.frame, true_shape)
    }
  }

  // Sizes are sought in square pixels, and in the source's own if the device takes them.
  square = best_in_pixel(geometry.square, source, target, demands, policy)
  if source.pixel == geometry.square or not demands.accept_pixel(source.pixel) {
    return square.fit_or_fail()
  }

  own = best_in_pixel(source.pixel, source, target, demands, policy)
  better_outcome(square, own, policy.slack).fit_or_fail()
}

// Searches the frames near the ideal size in one kind of pixel.
fn best_in_pixel(
  pixel: PixelShape,
  source: Source,
  target: Frame,
  demands: Demands,
  policy: Policy,
) -> Outcome {
  proved require is_starting_pixel(pixel, source) and demands.accept_pixel(pixel)
  claim if result is :found(best) {
    is_size_for(best.fit, source, target, policy) and meets_limits(best.fit, demands)
  }

  claim every frame: Frame {
    if would_do(frame, pixel, source, target, demands, policy.slack) {
      result is :found(best) and is_as_good_as(best.fit, frame) and best.nearness.is_perfect()
    }
  }

  stepped = demands.in_steps_of(source.chroma) else return :refused(:no_frame)
  shape = source.stored_shape(pixel)
  ideal = target.overlap(source.frame).inscribe(shape)
  window = Window.around(ideal, target, stepped, policy.slack)
  prove every frame: Frame {
    if would_do(frame, pixel, source, target, demands, policy.slack) {
      window.has(frame) and is_exact(frame, pixel, source)
    }
  } by {
    is_near_ideal(frame, target.overlap(source.frame), shape, ideal, policy.slack)
  }

  if window.is_empty() { return :refused(:no_frame) }

  search = Search { source, pixel, demands, methods: policy.methods }
  fit = search.run(window) else return :refused(:no_fit)
  :found(Candidate { fit, lines: ideal.height, nearness: fit.frame.nearness(shape) })
}

pub spec fn meets_limits(fit: Fit, demands: Demands) -> Bool {
  fit.frame.width % demands.width_mod == 0
    and fit.frame.height % demands.height_mod == 0
    and fit.frame.width <= demands.max_frame.width
    and fit.frame.height <= demands.max_frame.height
    and max(fit.pixel.numerator, fit.pixel.denominator) <= demands.max_pixel_term
}

pub spec fn is_size_for(fit: Fit, source: Source, target: Frame, policy: Policy) -> Bool {
  fit.source == source
    and source.chroma.divides(fit.frame)
    and fit.frame.width <= target.width
    and fit.frame.height <= target.height
    and is_allowed(fit, policy.methods)
}

// Whether, in these pixels, the frame is exact, is whole steps, meets the demands and is within the
// slack.
spec fn would_do(
  frame: Frame,
  pixel: PixelShape,
  source: Source,
  target: Frame,
  demands: Demands,
  slack: Percent,
) -> Bool {
  is_exact(frame, pixel, source)
    and source.chroma.divides(frame)
    and demands.accept(frame, pixel)
    and nearly_fills(frame, target.overlap(source.frame), slack)
}

spec fn is_as_good_as(fit: Fit, exact: Frame) -> Bool {
  fit.compromise is :exact and exact.fits_in(fit.frame)
}

spec fn is_exact_or_taller(fit: Fit, exact: Frame) -> Bool {
  fit.compromise is :exact or fit.picture.size.height > exact.height
}

spec fn is_exact(frame: Frame, pixel: PixelShape, source: Source) -> Bool {
  frame.fits_in(source.frame) and skew(source.frame, source.pixel, frame, pixel) == 0
}

// Whether the frame is in the box, and on one side is at most `slack` percent short of it.
spec fn nearly_fills(frame: Frame, box: Frame, slack: Percent) -> Bool {
  frame.fits_in(box)
    and (frame.width * 100 >= box.width * (100 - slack)
      or frame.height * 100 >= box.height * (100 - slack))
}

spec fn is_allowed(fit: Fit, methods: [Method]) -> Bool {
  match fit.compromise {
    :exact => true
    :rounding => not methods.is_empty()
    :new_pixel => methods.has(:pixel)
    :crop => methods.has(:crop)
    :padding => methods.has(:pad)
  }
}

// A search that starts from one kind of pixel.
type Search { source: Source, pixel: PixelShape, demands: Demands, methods: [Method] }
  claim is_starting_pixel(@pixel, @source) and @demands.accept_pixel(@pixel)

spec fn Search.allows(self, fit: Fit) -> Bool {
  fit.source == @source and @demands.accept_pixel(fit.pixel) and is_allowed(fit, @methods)
}

fn Search.run(self, window: Window) -> Fit? {
  claim if result is some(fit) { window.has(fit.frame) and @allows(fit) }
  claim every other: Frame {
    if window.has(other) and is_exact(other, @pixel, @source) {
      result is some(fit) and is_as_good_as(fit, other) and is_exact(fit.frame, @pixel, @source)
    }
  }

  claim if result is some(fit) and fit.frame.shape().has_value_of(@source.stored_shape(@pixel)) {
    fit.compromise is :exact
  }

  claim every other: Frame {
    if window.has(other)
        and not other.shape().has_value_of(@source.stored_shape(@pixel))
        and @place_in(other) is not none {
      result is some(fit) and not is_nearer(other, fit.frame, @source.stored_shape(@pixel))
    }
  }

  if @exact_frame(window) is some(frame) {
    proof exact_is_nearest(frame, @source.stored_shape(@pixel))
    return Fit.exact(@source, frame, @pixel)
  }

  @nearest_fit(window)
}

fn Search.exact_frame(self, window: Window) -> Frame? {
  claim if result is some(frame) { window.has(frame) and is_exact(frame, @pixel, @source) }
  claim every other: Frame {
    if window.has(other) and is_exact(other, @pixel, @source) {
      result is some(frame) and other.fits_in(frame)
    }
  }

  unenlarged = window.no_wider_than(@source.frame.width).no_taller_than(@source.frame.height)
  unenlarged.exact(@source.stored_shape(@pixel))
}

fn Search.nearest_fit(self, window: Window) -> Fit? {
  claim if result is some(fit) { window.has(fit.frame) and @allows(fit) }
  claim if result is some(fit) {
    not fit.frame.shape().has_value_of(@source.stored_shape(@pixel))
  }

  claim every other: Frame {
    if window.has(other)
        and not other.shape().has_value_of(@source.stored_shape(@pixel))
        and @place_in(other) is not none {
      result is some(fit) and not is_nearer(other, fit.frame, @source.stored_shape(@pixel))
    }
  }

  if @methods.is_empty() { return none }
  window.first_by_nearness(@source.stored_shape(@pixel), frame => @place_in(frame))
}

fn Search.place_in(self, frame: Frame) -> Fit? {
  claim if result is some(fit) { fit.frame == frame and @allows(fit) }

  // Unless sizes have to be exact, a frame that only needs rounding is never passed over.
  spec may_round = not @methods.is_empty()
    and frame.fits_in(@source.frame)
    and is_within_half_a_step(@source.frame, @source.pixel, frame, @pixel, @source.chroma)
  claim (result is not none)
    == (may_round or any method in @methods { @place_by(method, frame) is not none })

  for method in @methods {
    if @place_by(method, frame) is some(fit) { return fit }
  }

  // A crop is counted in the source's finer pixels, so it may be refused where rounding will do.
  if @methods.is_empty() { none } else { Fit.scaled(@source, frame, @pixel) }
}

fn Search.place_by(self, method: Method, frame: Frame) -> Fit? {
  match method {
    :pixel => Fit.reshaped(@source, frame, @demands.max_pixel_term)
    :crop => Fit.cropped(@source, frame, @pixel)
    :pad => Fit.padded(@source, frame, @pixel)
  }
}

// A frame of the right shape that nearly fills a box is near the ideal size on both sides.
proof fn is_near_ideal(frame: Frame, box: Frame, shape: Ratio, ideal: Extent, slack: Percent) {
  require frame.shape().has_value_of(shape), nearly_fills(frame, box, slack)
  require box.inscribe(shape) returns _, ideal == box.inscribe(shape)
  claim is_within_slack(frame.width, ideal.width, slack)
  claim is_within_slack(frame.height, ideal.height, slack)
}
