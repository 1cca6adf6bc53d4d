// Compares the solver with a slow model that tries every frame, crop and pixel shape. The model
// uses no common divisors or continued fractions, and none of the solver's functions.
import random
import ./device { Demands }
import ./geometry { Area, Frame }
import ./ratio { Ratio }
import ./solver { Method, Policy }
import ./source { Source }

data Case { source: Source, target: Frame, demands: Demands, policy: Policy }

// Random numbers lean toward the ends of their ranges, so a seed picks the case.
fn random_case(seed: u64) -> Case {
  var rng = random.new(seed)
  frame = Frame(1 + rng.below(48), 1 + rng.below(48))
  pixels = [Ratio(1, 1), Ratio(1, 1), Ratio(4, 3), Ratio(8, 9), Ratio(16, 15), Ratio(1, 2)]
  size = Frame(max(1, frame.width - rng.below(8)), max(1, frame.height - rng.below(8)))
  protected = Area {
    left: rng.below(frame.width - size.width + 1),
    top: rng.below(frame.height - size.height + 1),
    size,
  }

  var methods: List<Method> = [:pixel, :crop, :pad]
  rng.shuffle(edit methods)
  methods.truncate([0, 1, 1, 2, 2, 3][rng.below(6)])
  Case {
    source: Source { frame, pixel: pixels[rng.below(6)], protected },
    target: Frame(1 + rng.below(60), 1 + rng.below(60)),
    demands: Demands {
      width_step: 1 + rng.below(6),
      height_step: 1 + rng.below(6),
      max_frame: Frame(20 + rng.below(60), 20 + rng.below(60)),
      max_pixel_term: [1, 1, 4, 9, 16][rng.below(5)],
    },
    policy: Policy { slack: [0, 5, 20, 50, 100][rng.below(5)], methods },
  }
}

data Answer { frame: Frame, pixel: Ratio, kept: Area, picture: Area, is_exact: Bool = false }

// A fraction, as its numerator and denominator.
type Pair = (Int, Int)

fn less(a: Pair, b: Pair) -> Bool { i128(a.0) * b.1 < i128(b.0) * a.1 }

fn least(a: Pair, b: Pair) -> Pair {
  if less(b, a) { b } else { a }
}

// A search from one kind of pixel, in which the film is `columns` wide for every `rows` high.
data Model { case: Case, pixel: Ratio, columns: Int, rows: Int }

fn Model.new(case: Case, pixel: Ratio) -> Model {
  source = case.source
  columns = source.frame.width * source.pixel.numerator * pixel.denominator
  rows = source.frame.height * source.pixel.denominator * pixel.numerator
  Model { case, pixel, columns, rows }
}

fn Model.ideal_height(self) -> Pair {
  width = min(@case.target.width, @case.source.frame.width)
  least((min(@case.target.height, @case.source.frame.height), 1), (width * @rows, @columns))
}

fn Model.is_near_target(self, width: Int, height: Int) -> Bool {
  tall = @ideal_height()
  wide = (tall.0 * @columns, tall.1 * @rows)
  sides = [(width, wide, @case.demands.width_step), (height, tall, @case.demands.height_step)]
  var scale: Pair = (100 - @case.policy.slack, 100)
  for (_, ideal, step) in sides {
    multiple = ideal.0 / ideal.1 / step * step
    if multiple > 0 { scale = least(scale, (multiple * ideal.1, ideal.0)) }
  }

  sides.all(((length, ideal, step)) => {
    not less((length * ideal.1, ideal.0), scale) and less((length - step, 1), ideal)
  })
}

fn Model.mismatch(self, frame: Frame) -> Pair {
  (a, b) = (frame.width * @rows, frame.height * @columns)
  (max(a, b), min(a, b))
}

// Returns the whole number that's nearest to the fraction, and the larger of two.
fn rounded(x: Pair) -> Int {
  var n = 0
  while not less(x, (2 * n + 1, 2)) { n += 1 }
  n
}

fn Model.whole(self, frame: Frame, pixel: Ratio) -> Answer? {
  source = @case.source.frame
  if frame.width > source.width or frame.height > source.height { return none }
  Answer { frame, pixel, kept: Area { size: source }, picture: Area { size: frame } }
}

fn Model.pad(self, frame: Frame) -> Answer? {
  source = @case.source.frame
  width = rounded(least((frame.width, 1), (frame.height * @columns, @rows)))
  height = rounded(least((frame.height, 1), (frame.width * @rows, @columns)))
  if not (1 <= width <= source.width and 1 <= height <= source.height) { return none }
  picture = Area {
    left: (frame.width - width) / 2,
    top: (frame.height - height) / 2,
    size: Frame(width, height),
  }

  Answer { frame, pixel: @pixel, kept: Area { size: source }, picture }
}

// Returns the most central start from which `length` pixels cover the protected ones.
fn best_start(total: Int, length: Int, protected_start: Int, protected_length: Int) -> Int? {
  var starts = List<Int>()
  for start in 0..=total - length {
    if start <= protected_start and protected_start + protected_length <= start + length {
      starts.push(start)
    }
  }

  starts.min_by(start => (start - (total - length) / 2).abs())
}

fn Model.crop(self, frame: Frame) -> Answer? {
  Source { frame: source, protected, .. } = @case.source
  (a, b) = (frame.width * @rows, frame.height * @columns)
  width = least((source.width, 1), (source.width * a, b))
  height = least((source.height, 1), (source.height * b, a))
  if less(width, (frame.width, 1)) or less(height, (frame.height, 1)) { return none }
  size = Frame(rounded(width), rounded(height))
  left = try best_start(source.width, size.width, protected.left, protected.size.width)
  top = try best_start(source.height, size.height, protected.top, protected.size.height)
  Answer { frame, pixel: @pixel, kept: Area { left, top, size }, picture: Area { size: frame } }
}

fn Model.reshape(self, frame: Frame) -> Answer? {
  shape = (@columns * @pixel.numerator, @rows * @pixel.denominator)
  needed = (shape.0 * frame.height, shape.1 * frame.width)
  var best: Pair = (1, 1), best_error: Pair = (1, 0)
  for d in 1..=@case.demands.max_pixel_term {
    for n in 1..=@case.demands.max_pixel_term {
      error = ((n * needed.1 - d * needed.0).abs(), d)
      if less(error, best_error) or (not less(best_error, error) and less((n, d), best)) {
        best = (n, d)
        best_error = error
      }
    }
  }

  true_width = (frame.height * shape.0 * best.1, shape.1 * best.0)
  true_height = (frame.width * shape.1 * best.0, shape.0 * best.1)
  if not is_close(true_width, frame.width) and not is_close(true_height, frame.height) {
    return none
  }

  pixel = Ratio(best.0, best.1)
  is_exact = best_error.0 == 0 and (best == (1, 1) or pixel == @case.source.pixel)
  Answer { ..try @whole(frame, pixel), is_exact }
}

fn is_close(x: Pair, n: Int) -> Bool { 2 * (x.0 - n * x.1).abs() <= x.1 }

fn Model.answer_for(self, frame: Frame) -> Answer? {
  if frame.width * @rows == frame.height * @columns {
    return Answer { ..try @whole(frame, @pixel), is_exact: true }
  }

  for method in @case.policy.methods {
    answer = match method {
      :pixel => @reshape(frame)
      :crop => @crop(frame)
      :pad => @pad(frame)
    }

    if answer is not none { return answer }
  }

  none
}

data Ranked { answer: Answer, mismatch: Pair, lines: Pair }

fn is_nearer(a: Ranked, b: Ranked) -> Bool {
  if less(a.mismatch, b.mismatch) or less(b.mismatch, a.mismatch) {
    return less(a.mismatch, b.mismatch)
  }

  a.answer.frame.width * a.answer.frame.height > b.answer.frame.width * b.answer.frame.height
}

fn Model.best(self) -> Ranked? {
  Case { target, demands, .. } = @case
  var best: Ranked? = none
  for width in reverse 1..min(target.width, demands.max_frame.width) + 1 {
    for height in 1..=min(target.height, demands.max_frame.height) {
      if width % demands.width_step != 0 or height % demands.height_step != 0 { continue }
      if not @is_near_target(width, height) { continue }
      frame = Frame(width, height)
      answer = @answer_for(frame) else continue
      ranked = Ranked { answer, mismatch: @mismatch(frame), lines: @ideal_height() }
      if best is some(rival) and not is_nearer(ranked, rival) { continue }
      best = ranked
    }
  }

  best
}

fn expected_answer(case: Case) -> Answer? {
  pixel = case.source.pixel
  in_square = Model(case, Ratio(1, 1)).best()
  if max(pixel.numerator, pixel.denominator) > case.demands.max_pixel_term {
    return in_square?.answer
  }

  own = Model(case, pixel).best() else return in_square?.answer
  square = in_square else return own.answer
  (fewer, more) = if less(own.lines, square.lines) { (own, square) } else { (square, own) }
  floor = (more.lines.0 * (100 - case.policy.slack), more.lines.1 * 100)
  if less(fewer.lines, more.lines) and less((fewer.answer.frame.height, 1), floor) {
    return more.answer
  }

  if is_nearer(own, square) { own.answer } else { square.answer }
}

fn actual_answer(case: Case) -> Answer? {
  fit = solver.best_fit(case.source, case.target, case.demands, case.policy) catch _ { return none }
  is_exact = fit.compromise is :exact
  Answer { frame: fit.frame, pixel: fit.pixel, kept: fit.kept, picture: fit.picture, is_exact }
}

test "the solver agrees with trying everything" {
  set_time_limit(120s)
  var solved = 0, cropped = 0, padded = 0, reshaped = 0
  for seed in 0..10_000 {
    case = random_case(u64(seed))
    answer = actual_answer(case)
    expect (case, answer) == (case, expected_answer(case))

    found = answer else continue
    solved += 1
    if found.kept.size != case.source.frame { cropped += 1 }
    if found.picture.size != found.frame { padded += 1 }
    if found.pixel != Ratio(1, 1) and found.pixel != case.source.pixel { reshaped += 1 }
  }

  // The cases have to reach every outcome.
  expect 5000 < solved < 9000 and cropped > 200 and padded > 200 and reshaped > 200
}
