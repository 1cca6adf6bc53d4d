// How a source is placed in a frame. Only this module makes a Fit, so its claims hold for every
// size that's printed.
import ./chroma { Chroma, Step }
import ./geometry { Area, Frame, PixelShape, Pixels }
import ./ratio { Ratio }
import ./source { Side, Source }

pub type Compromise =
  | exact
  | rounding  // the frame is within half a step of the right shape as it is
  | new_pixel
  | crop
  | padding

// The `kept` area of the source is scaled to the `picture` area of the frame. The rest of the frame
// is bars.
pub type Fit {
  pub readonly source: Source,
  pub readonly frame: Frame,
  pub readonly pixel: PixelShape,
  pub readonly kept: Area,
  pub readonly picture: Area,
  pub readonly compromise: Compromise,
}
  // An exact size is displayed in the source's shape, with no crop and no bars.
  claim if @compromise is :exact {
    skew(@source.frame, @source.pixel, @frame, @pixel) == 0
      and @kept.size == @source.frame
      and @picture.size == @frame
  }
  // The table names one compromise, so a size has to have that one and no other.
  claim if @compromise is :rounding { skew(@source.frame, @source.pixel, @frame, @pixel) != 0 }
  claim (@compromise is :crop) == (@kept.size != @source.frame)
  claim (@compromise is :padding) == (@picture.size != @frame)
  claim (@compromise is :new_pixel) == not is_usual(@pixel, @source)
  // A crop or bars are on just one pair of sides, which is all that the table shows.
  claim spans(@kept, @source.frame) and spans(@picture, @frame)
  // No picture is enlarged.
  claim @picture.size.width <= @kept.size.width and @picture.size.height <= @kept.size.height
  // No crop cuts into the protected area.
  claim covers(@kept, @source.protected)
  // What's kept is in the source, and the frame shows all of it.
  claim covers(Area { size: @source.frame }, @kept) and covers(Area { size: @frame }, @picture)
  // No picture is squashed or stretched by more than half a step.
  claim is_within_half_a_step(@kept.size, @source.pixel, @picture.size, @pixel, @source.chroma)
  // Each cut and each bar is whole steps.
  claim leaves_whole_steps(@kept, @source.frame, @source.chroma)
  claim leaves_whole_steps(@picture, @frame, @source.chroma)
  // A cut is all on the side to cut from, unless one more step there is protected.
  claim if @source.cut_from is some(side) { cuts_most_from(side, @kept, @source) }

// Sizes with the same frame, pixel shape, crop and bars are one size. So `==` finds every repeat,
// and a size reads the same however it was found.
pub proof fn same_video_is_same_size(a: Fit, b: Fit) {
  require a.source == b.source

  claim (a == b) == ((a.frame, a.pixel, a.kept, a.picture) == (b.frame, b.pixel, b.kept, b.picture))
}

// Square pixels and the source's own aren't a compromise. Unlike the solver's `is_starting_pixel`,
// this compares values, because `Fit.reshaped` may come to the source's shape in lower terms.
pub spec fn is_usual(pixel: PixelShape, source: Source) -> Bool {
  pixel.numerator == pixel.denominator
    or pixel.numerator * source.pixel.denominator == source.pixel.numerator * pixel.denominator
}

pub spec fn spans(area: Area, frame: Frame) -> Bool {
  area.size.width == frame.width or area.size.height == frame.height
}

pub spec fn covers(outer: Area, inner: Area) -> Bool {
  outer.left <= inner.left
    and outer.top <= inner.top
    and inner.left + inner.size.width <= outer.left + outer.size.width
    and inner.top + inner.size.height <= outer.top + outer.size.height
}

pub spec fn leaves_whole_steps(area: Area, frame: Frame, chroma: Chroma) -> Bool {
  area.left % chroma.across == 0
    and area.top % chroma.down == 0
    and (frame.width - area.size.width - area.left) % chroma.across == 0
    and (frame.height - area.size.height - area.top) % chroma.down == 0
}

// Whether the opposite side loses nothing, or else one more step from this side is protected.
pub spec fn cuts_most_from(side: Side, kept: Area, source: Source) -> Bool {
  Source { frame, protected, chroma, .. } = source
  match side {
    :top => kept.bottom() == frame.height or kept.top + chroma.down > protected.top
    :bottom => kept.top == 0 or kept.bottom() - chroma.down < protected.bottom()
    :left => kept.right() == frame.width or kept.left + chroma.across > protected.left
    :right => kept.left == 0 or kept.right() - chroma.across < protected.right()
  }
}

// This is 0 if the two are displayed in the same shape, and positive if `to` looks wider.
pub spec fn skew(from: Frame, from_pixel: PixelShape, to: Frame, to_pixel: PixelShape) -> Int {
  (to.width * to_pixel.numerator) * (from.height * from_pixel.denominator)
    - (to.height * to_pixel.denominator) * (from.width * from_pixel.numerator)
}

// Whether a change of at most half a step, to the width or the height of `to`, leaves no skew.
pub spec fn is_within_half_a_step(
  from: Frame,
  from_pixel: PixelShape,
  to: Frame,
  to_pixel: PixelShape,
  chroma: Chroma,
) -> Bool {
  skew_of_a_column = to_pixel.numerator * (from.height * from_pixel.denominator)
  skew_of_a_row = to_pixel.denominator * (from.width * from_pixel.numerator)
  skew_of_a_step = max(chroma.across * skew_of_a_column, chroma.down * skew_of_a_row)
  error = 2 * skew(from, from_pixel, to, to_pixel)
  -skew_of_a_step <= error <= skew_of_a_step
}

pub fn Fit.exact(source: Source, frame: Frame, pixel: PixelShape) -> Fit {
  require frame.displayed_shape(pixel).has_value_of(source.displayed_shape())
  require frame.fits_in(source.frame)
  proved require skew(source.frame, source.pixel, frame, pixel) == 0
  proved require frame.fits_in(source.frame) and is_usual(pixel, source)

  kept = Area { size: source.frame }
  Fit { source, frame, pixel, kept, picture: Area { size: frame }, compromise: :exact }
}

// Scales the whole source to fill the frame. Returns none if that would enlarge it, or leave it
// more than half a step out of shape.
pub fn Fit.scaled(source: Source, frame: Frame, pixel: PixelShape) -> Fit? {
  proved require is_usual(pixel, source)

  if not frame.fits_in(source.frame) or not is_near_enough(source, frame, pixel) { return none }
  compromise = unaltered(source, frame, pixel)
  kept = Area { size: source.frame }
  Fit { source, frame, pixel, kept, picture: Area { size: frame }, compromise }
}

// Scales the whole source until it touches two sides of the frame. Returns none if that would
// enlarge it, or round it to nothing.
pub fn Fit.padded(source: Source, frame: Frame, pixel: PixelShape) -> Fit? {
  proved require is_usual(pixel, source)

  size = try largest_inside(frame, pixel, source.displayed_shape(), source)
  if not size.fits_in(source.frame) { return none }
  compromise = if size == frame { unaltered(source, frame, pixel) } else { :padding }
  kept = Area { size: source.frame }
  Fit { source, frame, pixel, kept, picture: source.chroma.center(size, frame), compromise }
}

// Cuts the source to the frame's shape, and fills the frame. Returns none if that would enlarge it,
// or cut into its protected area.
pub fn Fit.cropped(source: Source, frame: Frame, pixel: PixelShape) -> Fit? {
  proved require is_usual(pixel, source)

  if not can_fill(source, frame, pixel) { return none }
  shape = frame.displayed_shape(pixel)
  size = try largest_inside(source.frame, source.pixel, shape, source)
  compromise = if size == source.frame { unaltered(source, frame, pixel) } else { :crop }
  kept = try source.keep(size)
  Fit { source, frame, pixel, kept, picture: Area { size: frame }, compromise }
}

// Choosing a side doesn't change whether a crop suits a frame, or how much it cuts, and moves it
// only between that side and its opposite.
pub proof fn side_only_moves_a_crop(source: Source, side: Side, frame: Frame, pixel: PixelShape) {
  require source.cut_from is none, is_usual(pixel, source)

  claim if Fit.cropped(source, frame, pixel) returns centered
      and Fit.cropped(Source { ..source, cut_from: side }, frame, pixel) returns moved {
    (centered is none) == (moved is none)
      and if centered is some(before) and moved is some(after) {
        differs_only_in_place(before, after, side)
      }
  }
}

spec fn differs_only_in_place(a: Fit, b: Fit, side: Side) -> Bool {
  (a.frame, a.pixel, a.picture, a.compromise) == (b.frame, b.pixel, b.picture, b.compromise)
    and a.kept.size == b.kept.size
    and if side is :top | :bottom { a.kept.left == b.kept.left } else { a.kept.top == b.kept.top }
}

// Scales the whole source to fill the frame, and restores its shape by changing the pixel's, to
// terms of at most `limit`. Returns none if that would enlarge it, or no such pixel is near enough.
pub fn Fit.reshaped(source: Source, frame: Frame, limit: Pixels) -> Fit? {
  if not frame.fits_in(source.frame) { return none }

  shape = source.displayed_shape()
  needed = Ratio(shape.numerator * frame.height, shape.denominator * frame.width)
  pixel = needed.approximate(limit)
  if not is_near_enough(source, frame, pixel) { return none }

  is_new = not pixel.has_value_of(geometry.square) and not pixel.has_value_of(source.pixel)
  compromise: Compromise = if is_new { :new_pixel } else { unaltered(source, frame, pixel) }
  kept = Area { size: source.frame }
  Fit { source, frame, pixel, kept, picture: Area { size: frame }, compromise }
}

// Whether the frame is within half a step, across or down, of the source's displayed shape.
fn is_near_enough(source: Source, frame: Frame, pixel: PixelShape) -> Bool {
  shape = source.displayed_shape()
  column = i128(pixel.numerator) * shape.denominator
  row = i128(pixel.denominator) * shape.numerator
  step = max(source.chroma.across * column, source.chroma.down * row)
  2 * (frame.width * column - frame.height * row).abs() <= step
}

// Names a size that has no crop, no bars and no new pixel shape.
fn unaltered(source: Source, frame: Frame, pixel: PixelShape) -> Compromise {
  if frame.displayed_shape(pixel).has_value_of(source.displayed_shape()) {
    :exact
  } else {
    :rounding
  }
}

// Whether the source, scaled until it covers the frame, has a pixel for each of the frame's.
fn can_fill(source: Source, frame: Frame, pixel: PixelShape) -> Bool {
  widest = Ratio(source.frame.width * source.pixel.numerator, source.pixel.denominator)
  tallest = Ratio(source.frame.height * source.pixel.denominator, source.pixel.numerator)
  frame.fits_in(source.frame)
    and not widest.is_below(Ratio(frame.width * pixel.numerator, pixel.denominator))
    and not tallest.is_below(Ratio(frame.height * pixel.denominator, pixel.numerator))
}

// Returns the largest part of the frame that's displayed in this shape, with what's left over
// rounded to the nearest step.
fn largest_inside(frame: Frame, pixel: PixelShape, shape: Ratio, source: Source) -> Frame? {
  claim every inner: Frame {
    if result is some(size) and frame == source.frame and fits_inside(inner, frame, pixel, shape) {
      inner.fits_in(size)
    }
  }

  column = i128(pixel.numerator) * shape.denominator
  row = i128(pixel.denominator) * shape.numerator
  if shape.is_below(frame.displayed_shape(pixel)) {
    width =
      shorten(frame.width, frame.height * row, column, source.chroma.across, source.frame.width)
    Frame(try width, frame.height)
  } else {
    height =
      shorten(frame.height, frame.width * column, row, source.chroma.down, source.frame.height)
    Frame(frame.width, try height)
  }
}

// Whether `inner` fits in the largest part of the frame that has this shape, before any rounding.
spec fn fits_inside(inner: Frame, frame: Frame, pixel: PixelShape, shape: Ratio) -> Bool {
  column = pixel.numerator * shape.denominator
  row = pixel.denominator * shape.numerator
  inner.fits_in(frame)
    and inner.width * column <= frame.height * row
    and inner.height * row <= frame.width * column
}

// Takes whole steps off a side, to leave the length that's nearest to the fraction. A tie keeps
// more of the picture, unless the step is 2 and that's longer than the source's side.
fn shorten(
  side: Pixels,
  numerator: i128,
  denominator: i128,
  step: Step,
  source_side: Pixels,
) -> Pixels? {
  require denominator > 0, numerator <= side * denominator

  // What a crop keeps is less than a pixel short, so it still has a pixel for each of the frame's.
  claim if result is some(kept) and side <= source_side { (kept + 1) * denominator > numerator }

  excess = side * denominator - numerator
  unit = step * denominator
  steps = (2 * excess + unit - 1) / (2 * unit)
  length = side - Int(steps) * step
  is_tie = 2 * excess == (2 * steps + 1) * unit
  Pixels.of(if is_tie and step == 2 and length > source_side { length - step } else { length })
}
