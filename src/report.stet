// Writes a ladder out as a table.
import unicode
import ./filter { Filter }
import ./fit { Fit, is_usual, skew }
import ./geometry { Area, Frame, PixelShape }
import ./ladder { Offer, Rung }
import ./ratio { Ratio }
import ./section { Section, sections_of }
import ./source { Source }

pub fn render(source: Source, rungs: [Rung], shows_filters: Bool) -> Text {
  sections = sections_of(rungs)
  var titles: List<Text> = ["target", "size", "pixel", "compromise", "distortion", "devices"]
  if shows_filters { titles.push("filter") }
  lines = unicode.format_table([titles] + rows(sections, shows_filters), [])
  sizes = "{heading(source)}\n\n{lines}"
  footnotes = notes(sections).join("")
  if footnotes.is_empty() { sizes } else { "{sizes}\n{footnotes}" }
}

fn heading(source: Source) -> Text {
  shape = source.displayed_shape().reduced()
  "Source: {source.frame} with {source.pixel} pixels, displayed as {shape}"
}

fn notes(sections: [Section]) -> List<Text> {
  sections.flat_map(section => section.rung.unserved.map(entry => {
    "{section.label()} doesn't serve {entry.device.name}: {entry.refusal.reason}\n"
  }))
}

fn rows(sections: [Section], shows_filters: Bool) -> List<List<Text>> {
  // Every size has a row, and so does every section that has no size.
  claim every section in sections {
    every offer in section.rung.offers {
      any cells in result {
        is_true_row(cells, offer, shows_filters) and cells[0] == section.label()
      }
    }
  }

  claim every section in sections {
    if section.rung.offers.is_empty() { result.has([section.label(), "none"]) }
  }

  // There are no other rows.
  claim every cells in result {
    any section in sections { is_row_of(cells, section, shows_filters) }
  }

  sections.flat_map(section => section_rows(section, shows_filters))
}

fn section_rows(section: Section, shows_filters: Bool) -> List<List<Text>> {
  label = section.label()
  if section.rung.offers.is_empty() { return [[label, "none"]] }
  section.rung.offers.map(offer => row(label, offer, shows_filters))
}

fn row(label: Str, offer: Offer, shows_filters: Bool) -> List<Text> {
  claim is_true_row(result, offer, shows_filters) and result[0] == label

  fit = offer.fit
  devices = offer.devices.map(device => device.name).join(",")
  var cells: List<Text> = [
    label,
    "{fit.frame}",
    "{fit.pixel}",
    compromise(fit),
    distortion(fit),
    devices,
  ]
  if shows_filters { cells.push(Filter.of(fit).text()) }
  cells
}

fn compromise(fit: Fit) -> Text {
  claim is_true_compromise(result, fit)

  match fit.compromise {
    :exact => "exact"
    :rounding => "rounding"
    :new_pixel => {
      usual = nearest_usual_pixel(fit.pixel, fit.source.pixel)
      way = if usual.is_below(fit.pixel) { "wider" } else { "narrower" }
      "pixels {way} than {usual} ({percent_apart(usual, fit.pixel)})"
    }
    :crop => "crop {margins(fit.source.frame, fit.kept)}"
    :padding => "pad {margins(fit.frame, fit.picture)}"
  }
}

// Returns the shape that a new pixel is described against: the source's own if that's nearer, and
// otherwise 1:1.
fn nearest_usual_pixel(pixel: PixelShape, own: PixelShape) -> PixelShape {
  claim result == if is_nearer_than_square(own, pixel) { own } else { Ratio(1, 1) }

  if pixel.mismatch(own).is_below(pixel.mismatch(geometry.square)) { own } else { geometry.square }
}

// Describes what's left of the frame around the area, which spans its width or its height.
fn margins(frame: Frame, area: Area) -> Text {
  share = percent_apart(frame.shape(), area.size.shape())
  if area.size.width < frame.width {
    "{area.left} left, {frame.width - area.right()} right ({share})"
  } else {
    "{area.top} top, {frame.height - area.bottom()} bottom ({share})"
  }
}

// Says how far the picture is still squashed or stretched, after the compromise.
fn distortion(fit: Fit) -> Text {
  claim (result == "none") == is_undistorted(fit)

  shown = fit.picture.size.displayed_shape(fit.pixel)
  original = fit.kept.size.displayed_shape(fit.source.pixel)
  if shown.has_value_of(original) { "none" } else { percent_apart(shown, original) }
}

fn percent_apart(a: Ratio, b: Ratio) -> Text {
  thousandths = shortfall(a, b)
  "{thousandths / 1000}.{(thousandths % 1000).zero_pad(3)}%"
}

// Returns how far the smaller falls short of the larger, in thousandths of a percent. It rounds up,
// so it never understates.
fn shortfall(a: Ratio, b: Ratio) -> Int {
  spec high = max(a.numerator * b.denominator, b.numerator * a.denominator)
  spec low = min(a.numerator * b.denominator, b.numerator * a.denominator)
  claim (result - 1) * high < (high - low) * 100_000 <= result * high

  one = i128(a.numerator) * b.denominator
  other = i128(b.numerator) * a.denominator
  larger = max(one, other)
  Int(((one - other).abs() * 100_000 + larger - 1) / larger)
}

expect percent_apart(Ratio(4, 3), Ratio(16, 9)) == "25.000%"
expect percent_apart(Ratio(1, 1), Ratio(999_999_999, 1_000_000_000)) == "0.001%"

// The rest of this file says what the cells mean, for the claims above. It goes by a size's
// measurements, and not by what the Fit calls it.

spec fn is_row_of(cells: [Text], section: Section, shows_filters: Bool) -> Bool {
  if section.rung.offers.is_empty() { return cells == [section.label(), "none"] }
  any offer in section.rung.offers {
    is_true_row(cells, offer, shows_filters) and cells[0] == section.label()
  }
}

spec fn is_true_row(cells: [Text], offer: Offer, shows_filters: Bool) -> Bool {
  fit = offer.fit
  cells.size == (if shows_filters { 7 } else { 6 })
    and cells[1] == "{fit.frame.width}x{fit.frame.height}"
    and cells[2] == "{fit.pixel.numerator}:{fit.pixel.denominator}"
    and is_true_compromise(cells[3], fit)
    and (cells[4] == "none") == is_undistorted(fit)
    and cells[5] == offer.devices.map(device => device.name).join(",")
    and (if shows_filters { cells[6] == Filter.of(fit).text() })
}

spec fn is_undistorted(fit: Fit) -> Bool {
  skew(fit.kept.size, fit.source.pixel, fit.picture.size, fit.pixel) == 0
}

spec fn is_true_compromise(cell: Str, fit: Fit) -> Bool {
  is_cropped = fit.kept.size != fit.source.frame
  has_bars = fit.picture.size != fit.frame
  has_new_pixel = not is_usual(fit.pixel, fit.source)
  is_unaltered = not (is_cropped or has_bars or has_new_pixel)
  (cell == "exact") == (is_unaltered and is_undistorted(fit))
    and (cell == "rounding") == (is_unaltered and not is_undistorted(fit))
    and (if is_cropped { gives_margins(cell, "crop", fit.source.frame, fit.kept) })
    and (if has_bars { gives_margins(cell, "pad", fit.frame, fit.picture) })
    and (if has_new_pixel {
      own = fit.source.pixel
      usual = if is_nearer_than_square(own, fit.pixel) { own } else { Ratio(1, 1) }
      compares(cell, fit.pixel, usual)
    })
}

// The cell gives the margins on one pair of sides, and the other pair has none.
spec fn gives_margins(cell: Str, verb: Str, frame: Frame, area: Area) -> Bool {
  right = frame.width - area.size.width - area.left
  bottom = frame.height - area.size.height - area.top
  if area.top == 0 and bottom == 0 {
    "{verb} {area.left} left, {right} right (".is_prefix_of(cell)
  } else {
    area.left == 0 and right == 0 and "{verb} {area.top} top, {bottom} bottom (".is_prefix_of(cell)
  }
}

// Whether the pixel is a smaller percentage from `own` than from 1:1, before any rounding.
spec fn is_nearer_than_square(own: Ratio, pixel: Ratio) -> Bool {
  (a, b) = (pixel.numerator * own.denominator, own.numerator * pixel.denominator)
  (c, d) = (pixel.numerator, pixel.denominator)
  (a - b).abs() * max(c, d) < (c - d).abs() * max(a, b)
}

spec fn compares(cell: Str, pixel: Ratio, usual: Ratio) -> Bool {
  way = if pixel.numerator * usual.denominator > usual.numerator * pixel.denominator {
    "wider"
  } else {
    "narrower"
  }

  "pixels {way} than {usual.numerator}:{usual.denominator} (".is_prefix_of(cell)
}
