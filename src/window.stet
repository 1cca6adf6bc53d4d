// The frames that a device would take near one target, and searches among them by shape.
import ./device { Demands }
import ./geometry { Extent, Frame, Pixels }
import ./ratio { Ratio }

pub type Percent = Int where 0 <= it <= 100

// The lengths that one side may have, which are `first` to `last` times `step`. It may be empty.
type Span { step: Pixels, first: Pixels, last: Int }
  where 0 <= last, last * step <= geometry.max_pixels

// The span runs from `scale` times the ideal length to the first multiple at or above it.
fn Span.around(ideal: Ratio, scale: Ratio, step: Pixels, limit: Pixels) -> Span {
  top = i128(ideal.numerator) * scale.numerator
  bottom = i128(ideal.denominator) * scale.denominator * step
  Span {
    step,
    first: Int((top + bottom - 1) / bottom),
    last: min(ideal.ceil().ceil_div(step), limit / step),
  }
}

spec fn Span.has(self, length: Int) -> Bool {
  length % @step == 0 and @first <= length / @step <= @last
}

fn Span.up_to(self, length: Size) -> Span { Span { ..self, last: min(@last, length / @step) } }

pub type Window { widths: Span, heights: Span }

// Returns the frames that are near the ideal size, fit in the target and meet the demands.
pub fn Window.around(ideal: Extent, target: Frame, demands: Demands, slack: Percent) -> Window {
  limit = target.overlap(demands.max_frame)
  scale = least_scale(ideal, demands, slack)
  Window {
    widths: Span.around(ideal.width, scale, demands.width_step, limit.width),
    heights: Span.around(ideal.height, scale, demands.height_step, limit.height),
  }
}

// Returns how far the ideal size may shrink. That's by the slack, or further if a side needs it to
// reach a multiple. The other side may then shrink as far, since it has to follow to keep the
// shape.
fn least_scale(ideal: Extent, demands: Demands, slack: Percent) -> Ratio {
  var scale = if slack == 100 { Ratio(1, geometry.max_pixels) } else { Ratio(100 - slack, 100) }
  for (length, step) in [(ideal.width, demands.width_step), (ideal.height, demands.height_step)] {
    multiple = length.floor().round_down(step)
    if multiple == 0 { continue }
    needed = Ratio(multiple * length.denominator, length.numerator)
    if needed.is_below(scale) { scale = needed }
  }

  scale
}

pub spec fn Window.has(self, frame: Frame) -> Bool {
  @widths.has(frame.width) and @heights.has(frame.height)
}

pub fn Window.is_empty(self) -> Bool {
  @widths.last < @widths.first or @heights.last < @heights.first
}

pub fn Window.no_wider_than(self, width: Size) -> Window {
  Window { ..self, widths: @widths.up_to(width) }
}

pub fn Window.no_taller_than(self, height: Size) -> Window {
  Window { ..self, heights: @heights.up_to(height) }
}

// Returns the largest frame of exactly this shape.
pub fn Window.exact(self, shape: Ratio) -> Frame? {
  claim if result is some(frame) { @has(frame) and frame.shape().has_value_of(shape) }
  claim every other: Frame {
    if @has(other) and other.shape().has_value_of(shape) {
      result is some(frame) and other.fits_in(frame)
    }
  }

  @largest(@in_steps(shape))
}

// Offers `attempt` each frame that isn't exactly this shape, and returns its first result. The
// nearest shape comes first, and of two that are as near, the larger frame.
pub fn Window.first_by_nearness<T>(self, shape: Ratio, attempt: fn(Frame) -> T?) -> T? {
  var wider = @nearest(shape, :wider), narrower = @nearest(shape, :narrower)
  loop {
    if wider is some(frame) and not (narrower is some(other) and is_better(other, frame, shape)) {
      if attempt(frame) is some(found) { return found }
      wider = @after(frame, :wider)
    } else {
      frame = try narrower
      if attempt(frame) is some(found) { return found }
      narrower = @after(frame, :narrower)
    }
  }
}

fn is_better(frame: Frame, other: Frame, shape: Ratio) -> Bool {
  frame.nearness(shape).beats(other.nearness(shape))
}

type Side = wider | narrower

// Returns the next smaller frame of the same shape, or else the next shape out.
fn Window.after(self, frame: Frame, side: Side) -> Frame? {
  @no_wider_than(frame.width - 1).exact(frame.shape()) else @nearest(frame.shape(), side)
}

// Returns the frame whose shape is nearest to this one, and strictly on that side of it. Of several
// with the same shape, it's the largest.
fn Window.nearest(self, shape: Ratio, side: Side) -> Frame? {
  match side {
    :wider => @next_wider(shape)
    :narrower => @transposed().next_wider(shape.inverse()).map(frame => frame.transposed())
  }
}

fn Window.transposed(self) -> Window { Window { widths: @heights, heights: @widths } }

// Goes up through the shapes in order, and passes over those whose frames are all too small.
fn Window.next_wider(self, shape: Ratio) -> Frame? {
  if @is_empty() { return none }

  // Without this test, a search that finds nothing would try billions of shapes.
  var passed = @in_steps(shape)
  if not passed.is_below(Ratio(@widths.last, @heights.first)) { return none }

  loop {
    passed = passed.next_above(@widths.last, @heights.last)
      else panic("the window's widest frame is still ahead")
    if @largest(passed) is some(frame) { return frame }
  }
}

// Measures a shape in steps of width and steps of height, so that any whole terms meet the demands.
fn Window.in_steps(self, shape: Ratio) -> Ratio {
  Ratio(shape.numerator * @heights.step, shape.denominator * @widths.step)
}

// The frames of one shape are the multiples of its lowest terms.
fn Window.largest(self, shape_in_steps: Ratio) -> Frame? {
  claim if result is some(frame) { @has(frame) and @has_shape_in_steps(frame, shape_in_steps) }
  claim every other: Frame {
    if @has(other) and @has_shape_in_steps(other, shape_in_steps) {
      result is some(frame) and other.fits_in(frame)
    }
  }

  unit = shape_in_steps.reduced()
  times = min(@widths.last / unit.numerator, @heights.last / unit.denominator)
  prove every other: Frame {
    if @has(other) and @has_shape_in_steps(other, shape_in_steps) {
      other.width / @widths.step <= times * unit.numerator
        and other.height / @heights.step <= times * unit.denominator
    }
  } by {
    spec n = other.width / @widths.step
    spec d = other.height / @heights.step
    prove unit.numerator * d == n * unit.denominator
    ratio.is_multiple_of_lowest(unit.numerator, unit.denominator, n, d)
    prove n / unit.numerator <= times
  }

  columns = times * unit.numerator
  rows = times * unit.denominator
  if columns < @widths.first or rows < @heights.first { return none }
  Frame(columns * @widths.step, rows * @heights.step)
}

spec fn Window.has_shape_in_steps(self, frame: Frame, shape: Ratio) -> Bool {
  frame.width / @widths.step * shape.denominator == frame.height / @heights.step * shape.numerator
}
