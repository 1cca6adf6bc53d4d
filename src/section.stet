// Decides which targets share their rows in the table.
import ./ladder { Offer, Rung }

// Targets that are printed together. `rung` is the first one's, so its order of sizes is used.
pub type Section { targets: List<Text>, pub readonly rung: read Rung }

pub fn Section.label(self) -> Text { @targets.join(",") }

// Targets with the same outcome share their rows, as those that are above the source often do.
pub fn sections_of(rungs: [Rung]) -> List<Section> {
  claim every rung in rungs {
    any section in result { section.stands_for(rung) }
  }

  claim every section in result {
    every name in section.targets {
      any rung in rungs { rung.target.name == name and section.stands_for(rung) }
    }
  }

  claim every section in result { rungs.has(section.rung) }
  claim every later, section in result {
    every earlier in 0..later { not is_same_outcome(result[earlier].rung, section.rung) }
  }

  var sections = List<Section>()
  for rung in rungs {
    if sections.find_where(section => section.can_show(rung)) is some(index) {
      sections[index].targets.push_unique(rung.target.name)
    } else {
      sections.push(Section { targets: [rung.target.name], rung })
    }
  }

  sections
}

fn Section.can_show(self, rung: Rung) -> Bool {
  claim result == is_same_outcome(@rung, rung)

  has_same_offers(@rung.offers, rung.offers) and @rung.unserved == rung.unserved
}

// Sizes of equal area may come in a different order at each target. The first two tests are for
// speed, and settle most pairs.
fn has_same_offers(a: [Offer], b: [Offer]) -> Bool {
  if a.size != b.size { return false }
  a == b or (a.all(offer => b.has(offer)) and b.all(offer => a.has(offer)))
}

spec fn Section.stands_for(self, rung: Rung) -> Bool {
  @targets.has(rung.target.name) and is_same_outcome(@rung, rung)
}

// They have the same rows, in any order, and leave the same devices unserved for the same reasons.
spec fn is_same_outcome(a: Rung, b: Rung) -> Bool {
  a.offers.size == b.offers.size
    and (every offer in a.offers { b.offers.has(offer) })
    and (every offer in b.offers { a.offers.has(offer) })
    and a.unserved == b.unserved
}
