// Reads the values on the command line, and checks their ranges.
import unicode
import ./chroma { Chroma }
import ./device { Demands, Device }
import ./geometry { Area, Frame, Offset, PixelShape, Pixels }
import ./ladder { Target }
import ./ratio { Ratio }
import ./solver { Method }

pub data Mistake { message: Text }

const in_range = "from 1 to {geometry.max_pixels}"

fn mistake(what: Str, text: Str, advice: Str) -> Mistake {
  Mistake { message: "{what} \"{text}\": {advice}" }
}

fn parse_pixels(text: Str) -> Pixels? { Pixels.of(try text.parse_digits(10)) }

fn parse_frame(text: Str) -> Frame? {
  (width, height) = text.cut('x')
  Frame(try parse_pixels(width), try parse_pixels(try height))
}

pub fn source_frame(text: Str) -> Frame {
  parse_frame(text) else fail mistake("source", text, "expected WIDTHxHEIGHT, each {in_range}")
}

// The result is in lowest terms, as a device would be sent it.
pub fn pixel_shape(text: Str) -> PixelShape {
  (width, height) = text.cut(':')
  if parse_pixels(width) is some(w) and height is some(rest) and parse_pixels(rest) is some(h) {
    return Ratio(w, h).reduced()
  }

  fail mistake("--pixel", text, "expected WIDTH:HEIGHT, each {in_range}")
}

pub fn chroma_format(text: Str) -> Chroma {
  Chroma.all.first_where(format => format.digits == text)
    else fail mistake("--chroma", text, "expected 420, 422 or 444")
}

// Reads "WIDTHxHEIGHT+LEFT+TOP", or just the size of an area in the center of the source.
pub fn protected_area(text: Str, source: Frame) -> Area {
  malformed = mistake("--protect", text, "expected WIDTHxHEIGHT or WIDTHxHEIGHT+LEFT+TOP")
  outside = mistake("--protect", text, "it isn't inside the {source} source")
  (dimensions, place) = text.cut('+')
  size = parse_frame(dimensions) else fail malformed
  if not size.fits_in(source) { fail outside }

  offsets = place else return source.center(size)
  area = parse_place(offsets, size) else fail malformed
  if not source.holds(area) { fail outside }
  area
}

fn parse_place(text: Str, size: Frame) -> Area? {
  (left, top) = text.cut('+')
  Area { left: try parse_offset(left), top: try parse_offset(try top), size }
}

fn parse_offset(text: Str) -> Offset? { Offset.of(try text.parse_digits(10)) }

// Reads a box, as in "1280x720", or a height with any width, as in "720p".
pub fn target(text: Str) -> Target {
  frame = if text.strip_suffix("p") is some(lines) {
    parse_pixels(lines).map(height => Frame.of_any_width(height))
  } else {
    parse_frame(text)
  }

  advice = "expected a box such as 1280x720 or a height such as 720p, with numbers {in_range}"
  Target { name: text, frame: frame else fail mistake("--target", text, advice) }
}

// Reads a list with commas, or "none".
pub fn methods(text: Str) -> List<Method> {
  var all = List<Method>()
  if text == "none" { return all }

  advice = "expected none, or some of {Method.all.map(method => "{method}").join(",")}"
  for name in text.split(',') {
    all.push_unique(Method.from_name(name) else fail mistake("--allow", text, advice))
  }

  all
}

pub fn devices(texts: [Text]) -> List<Device> {
  var all = List<Device>(), names = Set<Text>()
  for text in texts {
    next = parse_device(text) catch e { fail mistake("--device", text, e.message) }
    if not names.add(appearance(next.name)) {
      fail mistake("--device", text, "another device has that name")
    }

    all.push(next)
  }

  all
}

// Returns what a reader of the table sees of a name. Unlike `unicode.name_key`, it keeps the case.
fn appearance(name: Str) -> Text {
  var visible = ""
  for c in name.chars {
    if not unicode.is_default_ignorable(c) { visible.push_char(c) }
  }

  unicode.nfc(unicode.words(visible).join(" "))
}

// Reads a name and its demands, as in "tv:mod=16x8,max=1920x1080,pixels=any".
fn parse_device(text: Str) -> Device {
  (name, settings) = text.cut(':')

  // This also catches a forgotten colon, which would leave a device with no demands.
  if appearance(name).is_empty() or name.has(',') or name.has('=') {
    fail Mistake { message: "expected NAME or NAME:DEMANDS, with no comma or = in the name" }
  }

  if name.chars.any(c => c.is_unsafe_to_print()) {
    fail Mistake { message: "the name has a control character" }
  }

  Device { name, demands: if settings is some(list) { parse_demands(list) } else { Demands {} } }
}

table Key | advice: Str {
  mod     | "mod is a number such as 16, or one for each side such as 16x8,"
  max     | "max is WIDTHxHEIGHT, each"
  pixels  | "pixels is square, any, or the largest term in a pixel's shape,"
}

fn parse_demands(text: Str) -> Demands {
  var demands = Demands {}, seen = List<Key>()
  for setting in text.split(',') {
    (name, value) = setting.cut('=')
    key = Key.from_name(name) else fail Mistake { message: "the demands are mod, max and pixels" }
    if seen.has(key) { fail Mistake { message: "{name} is given twice" } }
    seen.push(key)
    demands = with_demand(demands, key, value)
      else fail Mistake { message: "{key.advice} {in_range}" }
  }

  demands
}

fn with_demand(demands: Demands, key: Key, text: Str?) -> Demands? {
  value = try text
  match key {
    :mod => {
      mods = if parse_pixels(value) is some(n) { Frame(n, n) } else { try parse_frame(value) }
      Demands { ..demands, width_mod: mods.width, height_mod: mods.height }
    }
    :max => Demands { ..demands, max_frame: try parse_frame(value) }
    :pixels => Demands { ..demands, max_pixel_term: try parse_pixel_limit(value) }
  }
}

fn parse_pixel_limit(text: Str) -> Pixels? {
  match text {
    "square" => 1
    "any" => geometry.max_pixels
    else => parse_pixels(text)
  }
}
