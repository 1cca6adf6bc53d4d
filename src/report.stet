// Writes a ladder out as a table.
import unicode
import ./fit { Fit }
import ./geometry { Area, Frame }
import ./ladder { Offer, Rung }
import ./ratio { Ratio }
import ./source { Source }

pub fn render(source: Source, rungs: [Rung]) -> Text {
  var rows: List<List<Text>> = [["target", "size", "pixel", "compromise", "distortion", "devices"]]
  var notes = ""
  for group in grouped(rungs) {
    label = group.targets.join(",")
    if group.rung.offers.is_empty() { rows.push([label, "none"]) }
    for offer in group.rung.offers { rows.push(row(label, offer)) }
    for entry in group.rung.unserved {
      notes.add("{label} doesn't serve {entry.device.name}: {entry.refusal.reason}\n")
    }
  }

  sizes = "{heading(source)}\n\n{unicode.format_table(rows, [])}"
  if notes.is_empty() { sizes } else { "{sizes}\n{notes}" }
}

type Group { targets: List<Text>, rung: read Rung }

// Targets with the same outcome share their rows, as those that are above the source often do.
fn grouped(rungs: [Rung]) -> List<Group> {
  var groups = List<Group>()
  for rung in rungs {
    if groups.find_where(group => has_same_outcome(group.rung, rung)) is some(index) {
      groups[index].targets.push_unique(rung.target.name)
    } else {
      groups.push(Group { targets: [rung.target.name], rung })
    }
  }

  groups
}

fn has_same_outcome(a: Rung, b: Rung) -> Bool { a.offers == b.offers and a.unserved == b.unserved }

fn heading(source: Source) -> Text {
  shape = source.displayed_shape().reduced()
  "Source: {source.frame} with {source.pixel} pixels, displayed as {shape}"
}

fn row(label: Str, offer: Offer) -> List<Text> {
  fit = offer.fit
  devices = offer.devices.map(device => device.name).join(",")
  [label, "{fit.frame}", "{fit.pixel}", compromise(fit), distortion(fit), devices]
}

fn compromise(fit: Fit) -> Text {
  match fit.compromise {
    :exact => "exact"
    :rounding => "rounding"
    :new_pixel(usual) => {
      way = if usual.is_below(fit.pixel) { "wider" } else { "narrower" }
      "pixels {way} than {usual} ({percent_apart(usual, fit.pixel)})"
    }
    :crop => "crop {margins(fit.source.frame, fit.kept)}"
    :padding => "pad {margins(fit.frame, fit.picture)}"
  }
}

// Describes what's left of the frame around the area, which spans its width or its height.
fn margins(frame: Frame, area: Area) -> Text {
  share = percent_apart(frame.shape(), area.size.shape())
  if area.size.width < frame.width {
    "{area.left} left, {frame.width - area.right()} right ({share})"
  } else {
    "{area.top} top, {frame.height - area.bottom()} bottom ({share})"
  }
}

// Says how far the picture is still squashed or stretched, after the compromise.
fn distortion(fit: Fit) -> Text {
  shown = fit.picture.size.displayed_shape(fit.pixel)
  original = fit.kept.size.displayed_shape(fit.source.pixel)
  if shown.has_value_of(original) { "none" } else { percent_apart(shown, original) }
}

// Says by how much the smaller falls short of the larger. It rounds up, so it never understates.
fn percent_apart(a: Ratio, b: Ratio) -> Text {
  one = i128(a.numerator) * b.denominator
  other = i128(b.numerator) * a.denominator
  larger = max(one, other)
  thousandths = Int(((one - other).abs() * 100_000 + larger - 1) / larger)
  "{thousandths / 1000}.{(thousandths % 1000).zero_pad(3)}%"
}

expect percent_apart(Ratio(4, 3), Ratio(16, 9)) == "25.000%"
expect percent_apart(Ratio(1, 1), Ratio(999_999_999, 1_000_000_000)) == "0.001%"
