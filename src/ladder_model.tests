// Compares whole ladders, shared or not, with ones that are built from the slow model's sizes.
import ./answer { Answer, can_play }
import ./cases { Case }
import ./chroma { Chroma }
import ./device { Demands, Device }
import ./fit { Compromise }
import ./geometry { Frame, Pixels }
import ./ladder { Request, Target, Unserved }
import ./model { Outcome }

data Row { answer: Answer, devices: List<Device> }
data Listing { rows: List<Row>, unserved: List<Unserved> }

fn first_common_multiple(mods: [Pixels]) -> Pixels? {
  var n: Int = mods[0]
  while mods.any(mod => n % mod != 0) { n += mods[0] }
  Pixels.of(n)
}

fn strictest(group: [Demands]) -> Demands? {
  Demands {
    width_mod: try first_common_multiple(group.map(member => member.width_mod)),
    height_mod: try first_common_multiple(group.map(member => member.height_mod)),
    max_frame: Frame(
      try group.map(member => member.max_frame.width).min(),
      try group.map(member => member.max_frame.height).min(),
    ),
    max_pixel_term: try group.map(member => member.max_pixel_term).min(),
  }
}

fn outcome_for(request: Request, target: Target, group: [Demands]) -> Outcome {
  demands = strictest(group) else return :refused(:no_frame)
  case = Case { source: request.source, target: target.frame, demands, policy: request.policy }
  model.expected_outcome(case)
}

fn expected_listing(request: Request, target: Target) -> Listing {
  var groups = List<List<Demands>>(), refused = List<Unserved>()
  for device in request.devices {
    if outcome_for(request, target, [device.demands]) is :refused(refusal) {
      refused.push(Unserved { device, refusal })
      continue
    }

    place = groups.find_where(group => {
      request.shares_sizes and outcome_for(request, target, group + [device.demands]) is :found(_)
    })

    if place is some(at) { groups[at].push(device.demands) } else { groups.push([device.demands]) }
  }

  var rows = List<Row>()
  for group in groups {
    :found(answer) = outcome_for(request, target, group) else panic("every group has a size")
    rows.push_unique(Row {
      answer,
      devices: request.devices.filter(each => can_play(each, answer)),
    })
  }

  left_out = request.devices.filter(each => not rows.any(row => row.devices.has(each)))
  if request.shares_sizes and not left_out.is_empty() {
    unshared = expected_listing(Request { ..request, shares_sizes: false }, target).rows
    for device in left_out {
      if unshared.first_where(row => row.devices.has(device)) is some(row) { rows.push_unique(row) }
    }
  }

  rows.sort_by(row => -row.answer.frame.width * row.answer.frame.height)
  for row in rows.reversed() {
    others = rows.filter(other => other != row)
    is_covered = row.devices.all(device => others.any(other => other.devices.has(device)))
    if request.shares_sizes and is_covered { rows = others }
  }

  Listing {
    rows,
    unserved: refused.filter(entry => not rows.any(row => row.devices.has(entry.device))),
  }
}

// Checks the ladder against the model, and returns the compromise of each size for several devices.
fn compare(request: Request) -> List<Compromise> {
  ladder.build(request).flat_map(rung => {
    rows = rung.offers.map(offer => Row { answer: Answer.of(offer.fit), devices: offer.devices })
    listing = Listing { rows, unserved: rung.unserved }
    expect (request, listing) == (request, expected_listing(request, rung.target))

    rows.filter(row => row.devices.size > 1).map(row => row.answer.compromise)
  })
}

test "small ladders agree with the model" {
  set_time_limit(120s)
  (chroma, shares_sizes) = (each(Chroma.all), each(false, true))
  requests =
    List.filled_by(1000, seed => cases.request(u64(seed), cases.small, chroma, shares_sizes))
  expect cases.rarest_count(requests.flat_map(compare)) > 10
}

test "ladders for real films agree with the model" {
  set_time_limit(120s)
  (chroma, shares_sizes) = (each(Chroma.all), each(false, true))
  requests = List.filled_by(200, seed => cases.request(u64(seed), cases.film, chroma, shares_sizes))
  expect cases.rarest_count(requests.flat_map(compare)) > 10
}

test "shared ladders for many coarse devices agree with the model" {
  set_time_limit(120s)
  chroma = each(Chroma.all)
  requests = List.filled_by(2000, seed => cases.crowded(u64(seed), chroma, shares_sizes: true))
  expect cases.rarest_count(requests.flat_map(compare)) > 10
}
