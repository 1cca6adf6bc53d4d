// The frames that a device would take near one target, and searches among them by shape.
part proofs/window

import ./device { Demands }
import ./geometry { Extent, Frame, Pixels }
import ./ratio { Ratio }

pub type Percent = Int where 0 <= it <= 100

// The lengths that one side may have, which are `first` to `last` times `stride`. It may be empty.
// The stride is a device's `mod` combined with the chroma's step, by `Demands.in_steps_of`.
type Span { stride: Pixels, first: Pixels, last: Int }
  where 0 <= last, last * stride <= geometry.max_pixels

// The span runs from `scale` times the ideal length to the first multiple at or above it.
fn Span.around(ideal: Ratio, scale: Ratio, stride: Pixels, limit: Pixels) -> Span {
  claim every length: Pixels {
    if length % stride == 0
        and length <= limit
        and length * ideal.denominator <= ideal.numerator
        and length * ideal.denominator * scale.denominator >= ideal.numerator * scale.numerator {
      result.has(length)
    }
  }

  top = i128(ideal.numerator) * scale.numerator
  bottom = i128(ideal.denominator) * scale.denominator * stride
  Span {
    stride,
    first: Int((top + bottom - 1) / bottom),
    last: min(ideal.ceil().ceil_div(stride), limit / stride),
  }
}

spec fn Span.has(self, length: Int) -> Bool {
  length % @stride == 0 and @first <= length / @stride <= @last
}

fn Span.up_to(self, length: Size) -> Span { Span { ..self, last: min(@last, length / @stride) } }

pub type Window { widths: Span, heights: Span }

// Returns the frames that are near the ideal size, fit in the target and meet the demands.
pub fn Window.around(ideal: Extent, target: Frame, demands: Demands, slack: Percent) -> Window {
  claim every frame: Frame {
    if result.has(frame) {
      frame.fits_in(target) and demands.accept(frame, geometry.square)
    }
  }

  claim every frame: Frame {
    if is_close(frame, ideal, target, demands, slack) { result.has(frame) }
  }

  limit = target.overlap(demands.max_frame)
  scale = least_scale(ideal, demands, slack)
  proof slack_is_covered(ideal.width, scale, slack)
  proof slack_is_covered(ideal.height, scale, slack)
  Window {
    widths: Span.around(ideal.width, scale, demands.width_mod, limit.width),
    heights: Span.around(ideal.height, scale, demands.height_mod, limit.height),
  }
}

// A window has at least these frames. It may have more, to reach a multiple.
pub spec fn is_close(
  frame: Frame,
  ideal: Extent,
  target: Frame,
  demands: Demands,
  slack: Percent,
) -> Bool {
  frame.fits_in(target)
    and demands.accept(frame, geometry.square)
    and is_within_slack(frame.width, ideal.width, slack)
    and is_within_slack(frame.height, ideal.height, slack)
}

pub spec fn is_within_slack(length: Int, ideal: Ratio, slack: Percent) -> Bool {
  ideal.numerator <= geometry.max_pixels * ideal.denominator
    and (100 - slack) * ideal.numerator <= 100 * length * ideal.denominator <= 100 * ideal.numerator
}

// Returns how far the ideal size may shrink. That's by the slack, or further if a side needs it to
// reach a multiple. The other side may then shrink as far, since it has to follow to keep the
// shape.
fn least_scale(ideal: Extent, demands: Demands, slack: Percent) -> Ratio {
  claim allows_slack(result, slack)

  var scale = if slack == 100 { Ratio(1, geometry.max_pixels) } else { Ratio(100 - slack, 100) }
  across = (ideal.width, demands.width_mod, demands.max_frame.width)
  down = (ideal.height, demands.height_mod, demands.max_frame.height)
  for (length, stride, limit) in [across, down] {
    multiple = longest_in_reach(length, limit, slack).round_down(stride)
    if multiple == 0 { continue }
    needed = Ratio(multiple * length.denominator, length.numerator)
    proof smaller_scale_allows_slack(needed, scale, slack)
    if needed.is_below(scale) { scale = needed }
  }

  scale
}

// Returns the length from which a side rounds down to a multiple. A limit that's beyond the slack
// doesn't count, or a small device would be served at every target.
fn longest_in_reach(ideal: Ratio, limit: Pixels, slack: Percent) -> Int {
  is_in_reach = i128(limit) * 100 * ideal.denominator >= i128(ideal.numerator) * (100 - slack)
  if is_in_reach { min(ideal.floor(), limit) } else { ideal.floor() }
}

// A scale is small enough if it covers the slack, or shrinks any length to one pixel.
spec fn allows_slack(scale: Ratio, slack: Percent) -> Bool {
  scale.numerator * 100 <= (100 - slack) * scale.denominator
    or scale.numerator * geometry.max_pixels <= scale.denominator
}

pub spec fn Window.has(self, frame: Frame) -> Bool {
  @widths.has(frame.width) and @heights.has(frame.height)
}

pub fn Window.is_empty(self) -> Bool {
  @widths.last < @widths.first or @heights.last < @heights.first
}

pub fn Window.no_wider_than(self, width: Size) -> Window {
  claim every frame: Frame { result.has(frame) == (@has(frame) and frame.width <= width) }

  Window { ..self, widths: @widths.up_to(width) }
}

pub fn Window.no_taller_than(self, height: Size) -> Window {
  claim every frame: Frame {
    result.has(frame) == (@has(frame) and frame.height <= height)
  }

  Window { ..self, heights: @heights.up_to(height) }
}

// Returns the largest frame of exactly this shape.
pub fn Window.exact(self, shape: Ratio) -> Frame? {
  claim if result is some(frame) { @has(frame) and frame.shape().has_value_of(shape) }
  claim every other: Frame {
    if @has(other) and other.shape().has_value_of(shape) {
      result is some(frame) and other.fits_in(frame)
    }
  }

  proof strides_keep_order(self, shape)
  @largest(@in_strides(shape)).map(counts => @frame(counts))
}

// Offers `attempt` each frame that isn't exactly this shape, and returns its first result. The
// nearest shape comes first, and of two that are as near, the larger frame.
pub fn Window.first_by_nearness<T>(self, shape: Ratio, attempt: fn(Frame) -> T?) -> T? {
  var wider = @nearest(shape, :wider), narrower = @nearest(shape, :narrower)

  // The invariants and proof steps here prove the claims of the solver's `Search.nearest_fit`.
  loop {
    invariant if wider is some(next) { @has(next) and shape.is_below(next.shape()) }
    invariant if narrower is some(next) { @has(next) and next.shape().is_below(shape) }
    invariant every other: Frame {
      if @has(other)
          and not other.shape().has_value_of(shape)
          and not is_ahead(other, shape, wider, narrower) {
        attempt(other) is none
      }
    }

    if wider is some(frame) and not (narrower is some(other) and is_better(other, frame, shape)) {
      prove every other: Frame {
        if is_ahead(other, shape, wider, narrower) { not is_nearer(other, frame, shape) }
      } by {
        next_is_nearest(other, frame, shape, wider, narrower)
      }

      if attempt(frame) is some(found) { return found }
      wider = @after(frame, :wider)
      prove every other: Frame {
        if @has(other) and other != frame and is_ahead(other, shape, frame, narrower) {
          is_ahead(other, shape, wider, narrower)
        }
      }
    } else {
      frame = try narrower
      prove every other: Frame {
        if is_ahead(other, shape, wider, narrower) { not is_nearer(other, frame, shape) }
      } by {
        next_is_nearest(other, frame, shape, wider, narrower)
      }

      if attempt(frame) is some(found) { return found }
      narrower = @after(frame, :narrower)
      prove every other: Frame {
        if @has(other) and other != frame and is_ahead(other, shape, wider, frame) {
          is_ahead(other, shape, wider, narrower)
        }
      }
    }
  }
}

fn is_better(frame: Frame, other: Frame, shape: Ratio) -> Bool {
  claim result == is_nearer(frame, other, shape)

  frame.nearness(shape).beats(other.nearness(shape))
}

// Whether the frame's shape is off by a smaller factor than the other's, or it's as near and
// larger.
pub spec fn is_nearer(frame: Frame, other: Frame, shape: Ratio) -> Bool {
  lead = longer(other, shape) * shorter(frame, shape) - longer(frame, shape) * shorter(other, shape)
  lead > 0 or (lead == 0 and frame.width * frame.height > other.width * other.height)
}

// These two are equal if the frame has the shape.
spec fn longer(frame: Frame, shape: Ratio) -> Int {
  max(frame.width * shape.denominator, frame.height * shape.numerator)
}

spec fn shorter(frame: Frame, shape: Ratio) -> Int {
  min(frame.width * shape.denominator, frame.height * shape.numerator)
}

// Which way a frame's shape differs from another shape.
type Direction = wider | narrower

// The order in which the frames in one direction are tried.
spec fn comes_before(frame: Frame, other: Frame, direction: Direction) -> Bool {
  lies_beyond(other.shape(), frame.shape(), direction)
    or (other.shape().has_value_of(frame.shape()) and other.width < frame.width)
}

spec fn Window.is_largest_of_shape(self, frame: Frame) -> Bool {
  every other: Frame {
    if @has(other) and other.shape().has_value_of(frame.shape()) { other.fits_in(frame) }
  }
}

// Returns the next smaller frame of the same shape, or else the next shape out.
fn Window.after(self, frame: Frame, direction: Direction) -> Frame? {
  claim if result is some(next) { @has(next) and comes_before(frame, next, direction) }
  claim every other: Frame {
    if @has(other) and other != frame and not comes_before(other, frame, direction) {
      result is some(next) and not comes_before(other, next, direction)
    }
  }

  @no_wider_than(frame.width - 1).exact(frame.shape()) else @nearest(frame.shape(), direction)
}

// Returns the frame whose shape is nearest to this one, and strictly in that direction from it. Of
// several with the same shape, it's the largest.
fn Window.nearest(self, shape: Ratio, direction: Direction) -> Frame? {
  claim if result is some(frame) { @has(frame) and lies_beyond(frame.shape(), shape, direction) }
  claim if result is some(frame) { @is_largest_of_shape(frame) }
  claim every other: Frame {
    if @has(other) and lies_beyond(other.shape(), shape, direction) {
      result is some(frame) and not lies_beyond(frame.shape(), other.shape(), direction)
    }
  }

  prove every other: Frame { @has(other) == @transposed().has(other.transposed()) }
  match direction {
    :wider => @next_wider(shape)
    :narrower => @transposed().next_wider(shape.inverse()).map(frame => frame.transposed())
  }
}

spec fn lies_beyond(shape: Ratio, other: Ratio, direction: Direction) -> Bool {
  if direction is :wider { other.is_below(shape) } else { shape.is_below(other) }
}

fn Window.transposed(self) -> Window { Window { widths: @heights, heights: @widths } }

fn Window.next_wider(self, shape: Ratio) -> Frame? {
  claim if result is some(frame) { @has(frame) and shape.is_below(frame.shape()) }
  claim if result is some(frame) { @is_largest_of_shape(frame) }
  claim every other: Frame {
    if @has(other) and shape.is_below(other.shape()) {
      result is some(frame) and not other.shape().is_below(frame.shape())
    }
  }

  proof strides_keep_order(self, shape)
  counts = try @next_counts(@in_strides(shape))
  frame = @frame(counts)
  proof strides_keep_order(self, frame.shape())
  prove every other: Frame {
    if @has(other) and other.shape().has_value_of(frame.shape()) { other.fits_in(frame) }
  } by {
    prove @has_counts(@counts(other)) and @counts(other).has_value_of(counts)
  }

  prove every other: Frame {
    if @has(other) and not @counts(other).is_below(counts) {
      not other.shape().is_below(frame.shape())
    }
  }

  frame
}

// The searches below count in strides, so that any whole numbers meet the demands. A frame's counts
// are a Ratio of its strides across to its strides down.
fn Window.in_strides(self, shape: Ratio) -> Ratio {
  Ratio(shape.numerator * @heights.stride, shape.denominator * @widths.stride)
}

fn Window.frame(self, counts: Ratio) -> Frame {
  claim @counts(result) == counts

  Frame(counts.numerator * @widths.stride, counts.denominator * @heights.stride)
}

// The frames of one shape are the multiples of its lowest terms.
fn Window.largest(self, shape: Ratio) -> Ratio? {
  claim if result is some(counts) { @has_counts(counts) and counts.has_value_of(shape) }
  claim every other: Ratio {
    if @has_counts(other) and other.has_value_of(shape) {
      result is some(counts)
        and other.numerator <= counts.numerator
        and other.denominator <= counts.denominator
    }
  }

  unit = shape.reduced()
  times = min(@widths.last / unit.numerator, @heights.last / unit.denominator)
  prove every other: Ratio {
    if @has_counts(other) and other.has_value_of(shape) {
      other.numerator <= times * unit.numerator and other.denominator <= times * unit.denominator
    }
  } by {
    ratio.is_multiple_of_lowest(
      unit.numerator, unit.denominator, other.numerator, other.denominator,
    )
  }

  across = times * unit.numerator
  down = times * unit.denominator
  if across < @widths.first or down < @heights.first { none } else { Ratio(across, down) }
}

// Goes up through the shapes in order, and passes over those whose frames are all too small.
fn Window.next_counts(self, shape: Ratio) -> Ratio? {
  claim if result is some(counts) { @has_counts(counts) and shape.is_below(counts) }
  claim every other: Ratio {
    if result is some(counts) and @has_counts(other) and other.has_value_of(counts) {
      other.numerator <= counts.numerator and other.denominator <= counts.denominator
    }
  }

  claim every other: Ratio {
    if @has_counts(other) and shape.is_below(other) {
      result is some(counts) and not other.is_below(counts)
    }
  }

  // Without this test, a search that finds nothing could try billions of shapes.
  if @is_empty() or not shape.is_below(Ratio(@widths.last, @heights.first)) { return none }

  var passed = shape
  loop {
    invariant not passed.is_below(shape)
    invariant every other: Ratio {
      if @has_counts(other) and shape.is_below(other) { passed.is_below(other) }
    }

    passed = passed.next_above(@widths.last, @heights.last)
      else panic("the window's widest frame is still ahead")
    if @largest(passed) is some(counts) { return counts }
  }
}

spec fn Window.has_counts(self, counts: Ratio) -> Bool {
  @widths.first <= counts.numerator <= @widths.last
    and @heights.first <= counts.denominator <= @heights.last
}

spec fn Window.counts(self, frame: Frame) -> Ratio {
  Ratio(max(frame.width / @widths.stride, 1), max(frame.height / @heights.stride, 1))
}
