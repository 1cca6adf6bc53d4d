// Writes a ladder out as a table.
import unicode
import ./fit { Fit }
import ./ladder { Offer, Rung }
import ./source { Source }

pub fn render(source: Source, rungs: [Rung]) -> Text {
  var rows: List<List<Text>> = [["target", "size", "pixel", "compromise", "devices"]]
  var notes = ""
  for group in grouped(rungs) {
    label = group.targets.join(",")
    if group.rung.offers.is_empty() { rows.push([label, "none"]) }
    for offer in group.rung.offers { rows.push(row(label, offer)) }
    for entry in group.rung.unserved {
      notes.add("{label} doesn't serve {entry.device.name}: {entry.refusal.reason}\n")
    }
  }

  sizes = "{heading(source)}\n\n{unicode.format_table(rows, [])}"
  if notes.is_empty() { sizes } else { "{sizes}\n{notes}" }
}

type Group { targets: List<Text>, rung: read Rung }

// Targets with the same outcome share their rows, as those that are above the source often do.
fn grouped(rungs: [Rung]) -> List<Group> {
  var groups = List<Group>()
  for rung in rungs {
    if groups.find_where(group => has_same_outcome(group.rung, rung)) is some(index) {
      groups[index].targets.push_unique(rung.target.name)
    } else {
      groups.push(Group { targets: [rung.target.name], rung })
    }
  }

  groups
}

fn has_same_outcome(a: Rung, b: Rung) -> Bool { a.offers == b.offers and a.unserved == b.unserved }

fn heading(source: Source) -> Text {
  shape = source.displayed_shape().reduced()
  "Source: {source.frame} with {source.pixel} pixels, displayed as {shape}"
}

fn row(label: Str, offer: Offer) -> List<Text> {
  fit = offer.fit
  devices = offer.devices.map(device => device.name).join(",")
  [label, "{fit.frame}", "{fit.pixel}", compromise(fit), devices]
}

fn compromise(fit: Fit) -> Text {
  match fit.compromise {
    :exact => "exact"
  }
}
