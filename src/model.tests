// Compares the solver with a slow model that tries every frame, crop and pixel shape. The model
// uses no common divisors or continued fractions, and none of the solver's functions.
import ./answer { Answer }
import ./cases { Case, rarest_count }
import ./chroma { Chroma }
import ./fit { Compromise }
import ./geometry { Area, Frame }
import ./ratio { Ratio }
import ./solver { Refusal }
import ./source { Side, Source }
import ./steps { step_across, step_down, with_step }

pub type Outcome = found(Answer) | refused(Refusal)

// A fraction, as its numerator and denominator.
type Pair = (Int, Int)

fn less(a: Pair, b: Pair) -> Bool { i128(a.0) * b.1 < i128(b.0) * a.1 }

fn least(a: Pair, b: Pair) -> Pair {
  if less(b, a) { b } else { a }
}

// A search from one kind of pixel, in which the film is `columns` wide for every `rows` high.
data Model { case: Case, pixel: Ratio, columns: Int, rows: Int }

fn Model.new(case: Case, pixel: Ratio) -> Model {
  source = case.source
  columns = source.frame.width * source.pixel.numerator * pixel.denominator
  rows = source.frame.height * source.pixel.denominator * pixel.numerator
  Model { case, pixel, columns, rows }
}

fn Model.step_across(self) -> Int { step_across(@case.source.chroma) }

fn Model.step_down(self) -> Int { step_down(@case.source.chroma) }

fn Model.ideal_height(self) -> Pair {
  width = min(@case.target.width, @case.source.frame.width)
  least((min(@case.target.height, @case.source.frame.height), 1), (width * @rows, @columns))
}

// Returns the frames that are near the target and meet the demands, the widest first.
fn Model.frames(self) -> List<Frame> {
  Case { target, demands, .. } = @case
  tall = @ideal_height()
  wide = (tall.0 * @columns, tall.1 * @rows)
  slack: Pair = (100 - @case.policy.slack, 100)
  var scale = slack
  across = (wide, with_step(demands.width_mod, @step_across()), demands.max_frame.width)
  down = (tall, with_step(demands.height_mod, @step_down()), demands.max_frame.height)
  for (ideal, stride, limit) in [across, down] {
    var multiple = ideal.0 / ideal.1 / stride * stride
    while multiple > limit and not less((limit * ideal.1, ideal.0), slack) { multiple -= stride }
    if multiple > 0 { scale = least(scale, (multiple * ideal.1, ideal.0)) }
  }

  widths = lengths_near(wide, scale, across.1, min(target.width, demands.max_frame.width))
  heights = lengths_near(tall, scale, down.1, min(target.height, demands.max_frame.height))
  widths.reversed().flat_map(width => heights.map(height => Frame(width, height)))
}

fn lengths_near(ideal: Pair, scale: Pair, stride: Int, limit: Int) -> List<Int> {
  List.filled_by(limit, index => index + 1).filter(length => {
    length % stride == 0
      and not less((length * ideal.1, ideal.0), scale)
      and less((length - stride, 1), ideal)
  })
}

fn Model.mismatch(self, frame: Frame) -> Pair {
  (a, b) = (frame.width * @rows, frame.height * @columns)
  (max(a, b), min(a, b))
}

// Returns what's left of a side after the whole steps that are nearest to the true amount. The
// source has `available` pixels for it.
fn remainder(side: Int, true_length: Pair, step: Int, available: Int) -> Int {
  amount = (side * true_length.1 - true_length.0, true_length.1)
  fewer = amount.0 / amount.1 / step * step
  halfway = (2 * fewer + step, 2)
  if less(amount, halfway) { return side - fewer }
  if less(halfway, amount) or (step == 2 and side - fewer > available) {
    return side - fewer - step
  }

  side - fewer
}

fn Model.would_enlarge(self, frame: Frame) -> Bool {
  frame.width > @case.source.frame.width or frame.height > @case.source.frame.height
}

fn Model.whole(self, frame: Frame, pixel: Ratio, compromise: Compromise) -> Answer? {
  source = @case.source.frame
  if @would_enlarge(frame) { return none }
  Answer { frame, pixel, kept: Area { size: source }, picture: Area { size: frame }, compromise }
}

fn Model.pad(self, frame: Frame) -> Answer? {
  source = @case.source.frame
  true_width = least((frame.width, 1), (frame.height * @columns, @rows))
  true_height = least((frame.height, 1), (frame.width * @rows, @columns))
  width = remainder(frame.width, true_width, @step_across(), source.width)
  height = remainder(frame.height, true_height, @step_down(), source.height)
  if not (1 <= width <= source.width and 1 <= height <= source.height) { return none }
  picture = Area {
    left: centered(frame.width, width, @step_across()),
    top: centered(frame.height, height, @step_down()),
    size: Frame(width, height),
  }

  if picture.size == frame { return @whole(frame, @pixel, :rounding) }
  Answer { frame, pixel: @pixel, kept: Area { size: source }, picture, compromise: :padding }
}

fn centered(total: Int, length: Int, step: Int) -> Int { (total - length) / step / 2 * step }

// Of the starts from which `length` pixels cover the protected ones, returns the one that cuts most
// from the chosen side if that's one of the pair, and otherwise the most central.
fn Model.best_start(
  self,
  pair: (Side, Side),
  total: Int,
  length: Int,
  step: Int,
  protected_start: Int,
  protected_length: Int,
) -> Int? {
  var starts = List<Int>()
  for start in 0..=total - length {
    if start % step != 0 { continue }
    if start <= protected_start and protected_start + protected_length <= start + length {
      starts.push(start)
    }
  }

  if @case.source.cut_from == pair.0 { return starts.max() }
  if @case.source.cut_from == pair.1 { return starts.max_by(start => total - length - start) }
  starts.min_by(start => (start - centered(total, length, step)).abs())
}

fn Model.crop(self, frame: Frame) -> Answer? {
  Source { frame: source, protected, .. } = @case.source
  (a, b) = (frame.width * @rows, frame.height * @columns)
  width = least((source.width, 1), (source.width * a, b))
  height = least((source.height, 1), (source.height * b, a))
  if less(width, (frame.width, 1)) or less(height, (frame.height, 1)) { return none }
  (across, down) = (@step_across(), @step_down())
  size = Frame(
    remainder(source.width, width, across, source.width),
    remainder(source.height, height, down, source.height),
  )
  left = try @best_start(
    (:left, :right),
    source.width,
    size.width,
    across,
    protected.left,
    protected.size.width,
  )
  top = try @best_start(
    (:top, :bottom),
    source.height,
    size.height,
    down,
    protected.top,
    protected.size.height,
  )
  if size == source { return @whole(frame, @pixel, :rounding) }
  kept = Area { left, top, size }
  Answer { frame, pixel: @pixel, kept, picture: Area { size: frame }, compromise: :crop }
}

fn Model.reshape(self, frame: Frame) -> Answer? {
  if @would_enlarge(frame) { return none }
  source = @case.source
  shape =
    (source.frame.width * source.pixel.numerator, source.frame.height * source.pixel.denominator)
  needed = (shape.0 * frame.height, shape.1 * frame.width)
  var best: Pair = (1, 1), best_error: Pair = (1, 0)
  limit = @case.demands.max_pixel_term
  for d in 1..=limit {
    // No other numerator can be nearer than the two around the one that's needed.
    below = d * needed.0 / needed.1
    for n in [below.clamp(1, limit), (below + 1).clamp(1, limit)] {
      error = ((n * needed.1 - d * needed.0).abs(), d)
      if less(error, best_error) or (not less(best_error, error) and less((n, d), best)) {
        best = (n, d)
        best_error = error
      }
    }
  }

  true_width = (frame.height * shape.0 * best.1, shape.1 * best.0)
  true_height = (frame.width * shape.1 * best.0, shape.0 * best.1)
  if not @is_near(frame, true_width, true_height) { return none }

  pixel = Ratio(best.0, best.1)
  if best != (1, 1) and pixel != @case.source.pixel { return @whole(frame, pixel, :new_pixel) }

  @whole(frame, pixel, if best_error.0 == 0 { :exact } else { :rounding })
}

fn is_close(x: Pair, n: Int, step: Int) -> Bool { 2 * (x.0 - n * x.1).abs() <= step * x.1 }

fn Model.is_near(self, frame: Frame, true_width: Pair, true_height: Pair) -> Bool {
  is_close(true_width, frame.width, @step_across())
    or is_close(true_height, frame.height, @step_down())
}

fn Model.answer_for(self, frame: Frame) -> Answer? {
  if frame.width * @rows == frame.height * @columns { return @whole(frame, @pixel, :exact) }

  for method in @case.policy.methods {
    answer = match method {
      :pixel => @reshape(frame)
      :crop => @crop(frame)
      :pad => @pad(frame)
    }

    if answer is not none { return answer }
  }

  is_near = @is_near(frame, (frame.height * @columns, @rows), (frame.width * @rows, @columns))
  if @case.policy.methods.is_empty() or not is_near { return none }
  @whole(frame, @pixel, :rounding)
}

data Rank { mismatch: Pair, area: Int }

fn Model.rank(self, frame: Frame) -> Rank {
  Rank { mismatch: @mismatch(frame), area: frame.width * frame.height }
}

fn is_nearer(a: Rank, b: Rank) -> Bool {
  if less(a.mismatch, b.mismatch) or less(b.mismatch, a.mismatch) {
    return less(a.mismatch, b.mismatch)
  }

  a.area > b.area
}

data Ranked { answer: Answer, rank: Rank, lines: Pair }

fn Model.best(self) -> Ranked? {
  var best: Ranked? = none
  for frame in @frames() {
    rank = @rank(frame)
    if best is some(rival) and not is_nearer(rank, rival.rank) { continue }
    answer = @answer_for(frame) else continue
    best = Ranked { answer, rank, lines: @ideal_height() }
  }

  best
}

fn expected_answer(case: Case) -> Answer? {
  pixel = case.source.pixel
  in_square = Model(case, Ratio(1, 1)).best()
  if max(pixel.numerator, pixel.denominator) > case.demands.max_pixel_term {
    return in_square?.answer
  }

  own = Model(case, pixel).best() else return in_square?.answer
  square = in_square else return own.answer
  (fewer, more) = if less(own.lines, square.lines) { (own, square) } else { (square, own) }
  floor = (more.lines.0 * (100 - case.policy.slack), more.lines.1 * 100)
  gains_lines = more.answer.picture.size.height > fewer.answer.picture.size.height
  if gains_lines and less(fewer.lines, more.lines) and less((fewer.answer.frame.height, 1), floor) {
    return more.answer
  }

  if is_nearer(own.rank, square.rank) { own.answer } else { square.answer }
}

fn outcome_in_box(case: Case) -> Outcome {
  if expected_answer(case) is some(answer) { return :found(answer) }
  has_frames = [Ratio(1, 1), case.source.pixel].any(pixel => {
    max(pixel.numerator, pixel.denominator) <= case.demands.max_pixel_term
      and not Model(case, pixel).frames().is_empty()
  })

  :refused(if has_frames { :no_fit } else { :no_frame })
}

pub fn expected_outcome(case: Case) -> Outcome {
  first = outcome_in_box(case)
  limit = case.demands.max_frame
  if first is :found(_) or case.target.width < 65_535 or limit.height < case.target.height {
    return first
  }

  match (first, outcome_in_box(Case { ..case, target: Frame(limit.width, case.target.height) })) {
    (_, :found(answer)) => :found(answer)
    (:refused(:no_frame), :refused(:no_frame)) => :refused(:no_frame)
    else => :refused(:no_fit)
  }
}

fn actual_outcome(case: Case) -> Outcome {
  fit = solver.best_fit(case.source, case.target, case.demands, case.policy) catch refusal {
    return :refused(refusal)
  }

  :found(Answer.of(fit))
}

// Checks the solver against the model, and returns the compromise of each case that has a size.
fn compare(all: [Case]) -> List<Compromise> {
  var compromises = List<Compromise>()
  for case in all {
    outcome = actual_outcome(case)
    expect (case, outcome) == (case, expected_outcome(case))
    if outcome is :found(answer) { compromises.push(answer.compromise) }
  }

  compromises
}

test "the solver agrees with trying everything" {
  set_time_limit(120s)
  chroma = each(Chroma.all)
  solved = compare(List.filled_by(10_000, seed => cases.small(u64(seed), chroma)))
  expect 5000 < solved.size < 9000 and rarest_count(solved) > 200
}

test "the solver agrees with trying everything on real films" {
  set_time_limit(120s)
  chroma = each(Chroma.all)
  solved = compare(List.filled_by(2000, seed => cases.film(u64(seed), chroma)))
  expect 1000 < solved.size < 1900 and rarest_count(solved) > 50
}

test "the solver agrees with trying everything at targets of any width" {
  set_time_limit(120s)
  chroma = each(Chroma.all)
  all = List.filled_by(5000, seed => {
    case = cases.small(u64(seed), chroma)
    Case { ..case, target: Frame(65_535, case.target.height) }
  })

  expect compare(all).size > all.count(case => outcome_in_box(case) is :found(_)) + 30
}

test "the solver agrees with trying everything on where a cut from one side goes" {
  set_time_limit(120s)
  chroma = each(Chroma.all)
  all = List.filled_by(3000, seed => cases.small(u64(seed), chroma))
    + List.filled_by(600, seed => cases.film(u64(seed), chroma))
  cropped = all.filter(case => actual_outcome(case) is :found(Answer { compromise: :crop, .. }))
  expect cropped.size > 100

  for side in Side.all {
    solved = compare(cropped.map(case => case.with_cut_from(side)))
    expect solved.count(compromise => compromise is :crop) == cropped.size
  }
}

// `stet test --for` goes on to new seeds here.
test "the solver agrees with trying everything from any seed" (
  seed: u64,
  chroma: Chroma,
  side: Side,
) {
  set_time_limit(120s)
  centered = [cases.small(seed, chroma), cases.film(seed, chroma)]
  _ = compare(centered)
  _ = compare(centered.map(case => case.with_cut_from(side)))
}
