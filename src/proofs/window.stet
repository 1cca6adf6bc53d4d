// Lemmas for the searches in a window.
part of window

// Counting in strides doesn't change how a frame's shape compares with another.
proof fn strides_keep_order(window: Window, shape: Ratio) {
  claim every frame: Frame {
    if window.has(frame) {
      window.has_counts(window.counts(frame))
        and frame.width * shape.denominator - frame.height * shape.numerator
          == window.counts(frame).numerator * (shape.denominator * window.widths.stride)
            - window.counts(frame).denominator * (shape.numerator * window.heights.stride)
    }
  }
}

proof fn slack_is_covered(ideal: Ratio, scale: Ratio, slack: Percent) {
  require allows_slack(scale, slack)
  claim every length: Pixels {
    if is_within_slack(length, ideal, slack) {
      length * ideal.denominator * scale.denominator >= ideal.numerator * scale.numerator
    }
  }
}

// Whether the frame is still to be tried, given the next in each direction.
spec fn is_ahead(frame: Frame, shape: Ratio, wider: Frame?, narrower: Frame?) -> Bool {
  (shape.is_below(frame.shape()) and wider is some(wide) and not comes_before(frame, wide, :wider))
    or (frame.shape().is_below(shape)
      and narrower is some(narrow)
      and not comes_before(frame, narrow, :narrower))
}

proof fn next_is_nearest(other: Frame, next: Frame, shape: Ratio, wider: Frame?, narrower: Frame?) {
  require is_ahead(other, shape, wider, narrower)
  require if wider is some(wide) {
    shape.is_below(wide.shape()) and not is_nearer(wide, next, shape)
  }

  require if narrower is some(narrow) {
    narrow.shape().is_below(shape) and not is_nearer(narrow, next, shape)
  }

  claim not is_nearer(other, next, shape)

  // It's no nearer than the first frame in its own direction, which is no nearer than the next.
  if shape.is_below(other.shape()) and wider is some(wide) {
    later_is_no_nearer(other, wide, shape, :wider)
    no_nearer_is_transitive(other, wide, next, shape)
  } else if narrower is some(narrow) {
    later_is_no_nearer(other, narrow, shape, :narrower)
    no_nearer_is_transitive(other, narrow, next, shape)
  }
}

pub proof fn exact_is_nearest(frame: Frame, shape: Ratio) {
  require frame.shape().has_value_of(shape)
  claim every other: Frame {
    other.shape().has_value_of(shape) or not is_nearer(other, frame, shape)
  }
}

proof fn later_is_no_nearer(later: Frame, frame: Frame, shape: Ratio, direction: Direction) {
  require lies_beyond(frame.shape(), shape, direction), lies_beyond(later.shape(), shape, direction)
  require not comes_before(later, frame, direction)
  claim not is_nearer(later, frame, shape)

  spec wider_by = later.width * frame.height - frame.width * later.height
  spec beyond = if direction is :wider { wider_by } else { -wider_by }
  prove longer(later, shape) * shorter(frame, shape) - longer(frame, shape) * shorter(later, shape)
    == beyond * (shape.numerator * shape.denominator)

  // So it's either further out, or has the same shape.
  prove if beyond > 0 { beyond * (shape.numerator * shape.denominator) > 0 }

  // With the same shape, it's no wider, and so no taller.
  prove if beyond == 0 { later.height <= frame.height }

  // So it can't win by its area.
  prove if beyond == 0 { later.width * later.height <= frame.width * frame.height }
}

proof fn no_nearer_is_transitive(a: Frame, b: Frame, c: Frame, shape: Ratio) {
  require not is_nearer(a, b, shape), not is_nearer(b, c, shape)
  claim not is_nearer(a, c, shape)

  // Each frame's mismatch is a fraction, and fractions are in order.
  order_is_transitive(
    (longer(a, shape), shorter(a, shape)),
    (longer(b, shape), shorter(b, shape)),
    (longer(c, shape), shorter(c, shape)),
  )
}

proof fn order_is_transitive(a: (Int, Int), b: (Int, Int), c: (Int, Int)) {
  require a.1 > 0, b.1 > 0, c.1 > 0, a.0 * b.1 >= b.0 * a.1, b.0 * c.1 >= c.0 * b.1
  claim a.0 * c.1 >= c.0 * a.1
  claim if a.0 * c.1 == c.0 * a.1 { a.0 * b.1 == b.0 * a.1 and b.0 * c.1 == c.0 * b.1 }
}

proof fn smaller_scale_allows_slack(smaller: Ratio, scale: Ratio, slack: Percent) {
  require allows_slack(scale, slack)
  claim if smaller.is_below(scale) { allows_slack(smaller, slack) }
}
