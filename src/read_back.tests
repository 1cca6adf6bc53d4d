// Reads a printed table as an engineer would, and checks what it says against the request.
import ./answer { Answer, can_play }
import ./fit { Compromise }
import ./geometry { Area, Frame }
import ./ladder { Request, Rung }
import ./ratio { Ratio }
import ./source { Source }
import ./steps { step_across, step_down }

fn number(text: Str?) -> Int { text?.to_int() else panic("expected a number") }

fn read_ratio(text: Str) -> Ratio {
  (top, bottom) = text.cut(':')
  Ratio(number(top), number(bottom))
}

// Reads words such as "2 left, 3 right" as the area that they leave.
fn inside_margins(frame: Frame, words: [Str]) -> Area {
  (near, far) = (number(words[0]), number(words[2]))
  match words {
    [_, "left,", _, "right", _] => Area {
      left: near,
      size: Frame(frame.width - near - far, frame.height),
    }
    [_, "top,", _, "bottom", _] => Area {
      top: near,
      size: Frame(frame.width, frame.height - near - far),
    }
    else => panic("expected a pair of margins")
  }
}

fn read_answer(cells: [Str], source: Source) -> Answer {
  (width, height) = cells[1].cut('x')
  frame = Frame(number(width), number(height))
  words = cells[3].words().list()
  compromise: Compromise = match words {
    ["exact"] => :exact
    ["rounding"] => :rounding
    ["pixels", _, "than", _, _] => :new_pixel
    ["crop", ..] => :crop
    ["pad", ..] => :padding
    else => panic("expected a compromise")
  }

  var kept = Area { size: source.frame }, picture = Area { size: frame }
  if compromise is :crop { kept = inside_margins(source.frame, words[1..]) }
  if compromise is :padding { picture = inside_margins(frame, words[1..]) }
  Answer { frame, pixel: read_ratio(cells[2]), kept, picture, compromise }
}

// Applies the filter to the source as an encoder would, and checks that it gives the row's answer.
fn check_filter(text: Str, source: Source, answer: Answer) {
  var kept = Area { size: source.frame }, picture = copy kept, frame = source.frame
  parts = text.split(',').list()
  names = parts.map(part => part.cut('=').0)
  expect names == ["crop", "scale", "pad", "setsar"].filter(name => names.has(name))

  for part in parts[..parts.size - 1] {
    is_marked = part.ends_with(":exact=1")
    (name, some(values)) = part.trim_suffix(":exact=1").cut('=') else panic("expected NAME=VALUES")
    expect name == "crop" or not is_marked
    match (name, values.split(':').map(value => number(value))) {
      ("crop", [width, height, left, top]) => {
        kept = Area { left, top, size: Frame(width, height) }
        expect frame.holds(kept) and kept.size != frame
        (across, down) = (step_across(source.chroma), step_down(source.chroma))
        expect is_marked == (width % across != 0 or height % down != 0)
        frame = kept.size
        picture.size = frame
      }
      ("scale", [width, height]) => {
        expect Frame(width, height) != frame
        frame = Frame(width, height)
        picture.size = frame
      }
      ("pad", [width, height, left, top]) => {
        picture = Area { left, top, size: frame }
        frame = Frame(width, height)
        expect frame.holds(picture) and picture.size != frame
      }
      else => panic("expected crop, scale or pad")
    }
  }

  expect (kept, picture, frame) == (answer.kept, answer.picture, answer.frame)
  Ratio { numerator, denominator } = answer.pixel
  limit = if numerator > 100 or denominator > 100 { ":max=65535" } else { "" }
  expect parts[parts.size - 1] == "setsar={numerator}/{denominator}{limit}"
}

// Whether text such as "(0.125%)" is how far the smaller falls short of the larger, rounded up.
fn is_shortfall(text: Str, a: i128, b: i128) -> Bool {
  digits = text.trim_chars(ascii_set("()")).strip_suffix("%") else return false
  (whole, some(places)) = digits.cut('.') else return false
  thousandths = i128(number(whole) * 1000 + number(places))
  gap = (a - b).abs() * 100_000
  places.size == 3 and (thousandths - 1) * max(a, b) < gap <= thousandths * max(a, b)
}

// Returns how far the smaller falls short of the larger, as a numerator and a denominator.
fn gap_between(a: Ratio, b: Ratio) -> (Int, Int) {
  (one, other) = (a.numerator * b.denominator, b.numerator * a.denominator)
  ((one - other).abs(), max(one, other))
}

// Checks the spec's rules, and the percentages, by the row's own numbers.
fn check_row(cells: [Str], request: Request, shows_filters: Bool) {
  source = request.source
  answer = read_answer(cells, source)
  Answer { frame, pixel, kept, picture, compromise } = answer
  players = request.devices.filter(device => can_play(device, answer))
  expect cells.size == if shows_filters { 7 } else { 6 }
  expect cells[5] == players.map(device => device.name).join(",")
  if shows_filters { check_filter(cells[6], source, answer) }

  expect picture.size.width <= kept.size.width and picture.size.height <= kept.size.height
  protected = source.protected
  expect 0 <= protected.left - kept.left <= kept.size.width - protected.size.width
  expect 0 <= protected.top - kept.top <= kept.size.height - protected.size.height

  shown = i128(picture.size.width) * pixel.numerator * kept.size.height * source.pixel.denominator
  filmed = i128(kept.size.width) * source.pixel.numerator * picture.size.height * pixel.denominator
  expect if shown == filmed { cells[4] == "none" } else { is_shortfall(cells[4], shown, filmed) }

  (across, down) = (step_across(source.chroma), step_down(source.chroma))
  expect frame.width % across == 0 and frame.height % down == 0
  for (whole, part) in [(source.frame, kept), (frame, picture)] {
    expect part.left % across == 0 and (whole.width - part.right()) % across == 0
    expect part.top % down == 0 and (whole.height - part.bottom()) % down == 0
  }

  // Undistorted, the picture would be `filmed / shown` times as wide, or the inverse as high.
  error = 2 * (shown - filmed).abs()
  expect error * picture.size.width <= across * shown
    or error * picture.size.height <= down * filmed

  words = cells[3].words().list()
  match compromise {
    :exact => expect shown == filmed
    :rounding => expect shown != filmed
    :crop => expect is_shortfall(words[5], kept.size.area(), source.frame.area())
    :padding => expect is_shortfall(words[5], picture.size.area(), frame.area())
    :new_pixel => {
      usual = read_ratio(words[3])
      (from_own, from_square) = (gap_between(pixel, source.pixel), gap_between(pixel, Ratio(1, 1)))
      is_own_nearer = from_own.0 * from_square.1 < from_square.0 * from_own.1
      expect usual == if is_own_nearer { source.pixel } else { Ratio(1, 1) }
      expect pixel.numerator.gcd(pixel.denominator) == 1

      (now, before) = (pixel.numerator * usual.denominator, usual.numerator * pixel.denominator)
      expect now != before and is_shortfall(words[4], now, before)
      expect words[1] == if now > before { "wider" } else { "narrower" }
    }
  }
}

fn check_heading(line: Str, source: Source) {
  Source { frame, pixel, .. } = source
  (width, height) = (frame.width * pixel.numerator, frame.height * pixel.denominator)
  shape = "{width / width.gcd(height)}:{height / width.gcd(height)}"
  expect line == "Source: {frame} with {pixel} pixels, displayed as {shape}"
}

fn cells_of(line: Str) -> List<Str> {
  line.split_text("  ").map(cell => cell.trim()).filter(cell => not cell.is_empty())
}

// Returns the cells of each line, with a crop's total in place of its two cuts.
pub fn with_total_cuts(output: Str) -> List<List<Text>> {
  output.lines().map(line => cells_of(line).map(cell => match cell.words().list() {
    ["crop", near, side, far, _, share] => "crop {side} {number(near) + number(far)} {share}"
    else => "{cell}"
  }))
}

fn is_about(line: Str, rung: Rung) -> Bool { line.cut(' ').0.split(',').has(rung.target.name) }

// Checks that every row keeps the rules, and that the output says just what the rungs hold.
pub fn check_output(output: Str, request: Request, rungs: [Rung], shows_filters: Bool) {
  parts = output.split_text("\n\n")
  check_heading(parts[0], request.source)
  check_no_repeats(output, request.source)
  rows = parts[1].lines()[1..]
  notes = (parts.get(2) else "").lines()
  expect parts.size <= 3 and (rows + notes).all(line => rungs.any(rung => is_about(line, rung)))

  for rung in rungs {
    own_rows = rows.filter(line => is_about(line, rung)).map(cells_of)
    if rung.offers.is_empty() {
      expect own_rows is [[_, "none"]]
    } else {
      for cells in own_rows { check_row(cells, request, shows_filters) }

      // Targets that share rows have them in the first one's order.
      first = rungs.first_where(other => is_about(own_rows[0][0], other)) else panic("it's named")
      expect first.offers.size == rung.offers.size
      expect first.offers.all(offer => rung.offers.has(offer))
      expect own_rows.map(cells => read_answer(cells, request.source))
        == first.offers.map(offer => Answer.of(offer.fit))
    }

    own_notes = notes.filter(line => is_about(line, rung)).map(line => "{line.cut(' ').1 else ""}")
    expect own_notes
      == rung.unserved.map(entry => "doesn't serve {entry.device.name}: {entry.refusal.reason}")
  }
}

// Checks, by the text alone, that no target lists a size twice, and that targets which are printed
// apart differ in a size or in a line about an unserved device.
fn check_no_repeats(output: Str, source: Source) {
  parts = output.split_text("\n\n")
  var sizes = Map<Text, List<Text>>()
  for cells in parts[1].lines()[1..].map(cells_of) {
    size = if cells[1] == "none" { "none" } else { video(read_answer(cells, source)) }
    edit listed = sizes.get_or_insert(cells[0], [])
    expect not listed.has(size)
    listed.push(size)
  }

  var outcomes = Set<List<Text>>()
  for label, listed in sizes {
    notes = (parts.get(2) else "").lines().filter_map(line => line.strip_prefix("{label} "))
    is_new = outcomes.add(listed.sorted() + [notes.join("\n")])
    expect is_new
  }
}

fn video(answer: Answer) -> Text {
  "{(answer.frame, answer.pixel, answer.kept, answer.picture)}"
}
