// Builds the ladder: for each target, its sizes and the devices that they serve.
import ./device { Demands, Device }
import ./fit { Fit }
import ./geometry { Frame }
import ./solver { Policy, Refusal, is_size_for, meets_limits }
import ./source { Source }

// A size has to fit in `frame`. `name` is how the engineer wrote it.
pub data Target { name: Text, frame: Frame }

pub data Request {
  source: Source,
  targets: List<Target>,
  devices: List<Device>,
  policy: Policy,
  shares_sizes: Bool = false,  // whether fewer sizes matter more than each device's best
}

pub data Offer { fit: Fit, devices: List<Device> }
pub data Unserved { device: Device, refusal: Refusal }
pub data Rung { target: Target, offers: List<Offer>, unserved: List<Unserved> }

pub fn build(request: Request) -> List<Rung> {
  claim result.map(rung => rung.target) == request.targets

  claim every rung in result {
    every offer in rung.offers { is_true_offer(request, rung.target, offer) }
  }

  claim every rung in result { accounts_for_devices(request, rung) }
  claim every rung in result { follows_solver(request, rung) }
  claim every rung in result { is_in_order(rung.offers.map(offer => offer.fit)) }
  claim every rung in result {
    if request.shares_sizes { has_no_needless_size(rung.offers) }
  }

  request.targets.map(target => build_rung(request, target))
}

// A device that's served at a target without sharing is served there with it.
pub proof fn sharing_loses_no_device(request: Request, target: Target, device: Device) {
  claim if build_rung(Request { ..request, shares_sizes: false }, target) returns unshared
      and build_rung(Request { ..request, shares_sizes: true }, target) returns shared {
    if unshared.serves(device) { shared.serves(device) }
  }
}

// The size fits in its target, and lists just the devices whose limits it meets: one or more.
pub spec fn is_true_offer(request: Request, target: Target, offer: Offer) -> Bool {
  is_size_for(offer.fit, request.source, target.frame, request.policy)
    and not offer.devices.is_empty()
    and (every device in offer.devices {
      request.devices.has(device) and meets_limits(offer.fit, device.demands)
    })
    and every device in request.devices {
      if meets_limits(offer.fit, device.demands) { offer.devices.has(device) }
    }
}

// Each device is either listed for a size or named as unserved, and never both.
pub spec fn accounts_for_devices(request: Request, rung: Rung) -> Bool {
  (every entry in rung.unserved { request.devices.has(entry.device) })
    and every device in request.devices {
      (any offer in rung.offers { offer.devices.has(device) })
        != (any entry in rung.unserved { entry.device == device })
    }
}

// A device is unserved only for the solver's reason. Without sharing, it gets the solver's size.
pub spec fn follows_solver(request: Request, rung: Rung) -> Bool {
  (every entry in rung.unserved { is_refused(request, rung.target, entry) })
    and every device in request.devices {
      if not request.shares_sizes
          and solver.best_fit(
            request.source, rung.target.frame, device.demands, request.policy,
          ) returns best {
        any offer in rung.offers { offer.fit == best }
      }
    }
}

spec fn is_refused(request: Request, target: Target, entry: Unserved) -> Bool {
  solver.best_fit(request.source, target.frame, entry.device.demands, request.policy) fails reason
    and reason == entry.refusal
}

// The largest size comes first, and none is repeated.
pub spec fn is_in_order(fits: [Fit]) -> Bool {
  every later, fit in fits {
    every earlier in 0..later {
      fits[earlier] != fit and fits[earlier].frame.area() >= fit.frame.area()
    }
  }
}

// Every size is some device's only one.
pub spec fn has_no_needless_size(offers: [Offer]) -> Bool {
  every offer in offers {
    any device in offer.devices {
      every other in offers { other.fit == offer.fit or not other.devices.has(device) }
    }
  }
}

// A size, and the demands that it was chosen for.
type Choice { demands: Demands, fit: Fit }
  claim meets_limits(@fit, @demands)

// Whether the choice's demands include these, so that any size chosen for it will meet them.
spec fn Choice.includes(self, demands: Demands) -> Bool {
  opaque

  claim if result { meets_limits(@fit, demands) }

  every fit: Fit {
    if meets_limits(fit, @demands) { meets_limits(fit, demands) }
  }
}

spec fn are_choices_for(choices: [Choice], request: Request, target: Target) -> Bool {
  every choice in choices {
    is_size_for(choice.fit, request.source, target.frame, request.policy)
      and any device in request.devices { choice.includes(device.demands) }
  }
}

// Whether it's the size that one of the devices would get alone.
spec fn is_own_size(request: Request, target: Target, fit: Fit) -> Bool {
  any device in request.devices {
    solver.best_fit(request.source, target.frame, device.demands, request.policy) returns best
      and best == fit
  }
}

spec fn is_playable_size(request: Request, target: Target, fit: Fit) -> Bool {
  is_size_for(fit, request.source, target.frame, request.policy)
    and any device in request.devices { meets_limits(fit, device.demands) }
}

// Each device has a size chosen for it, and is also listed for the other sizes that it can play.
fn build_rung(request: Request, target: Target) -> Rung {
  claim result.target == target
  claim every offer in result.offers { is_true_offer(request, target, offer) }
  claim accounts_for_devices(request, result)
  claim follows_solver(request, result)
  claim is_in_order(result.offers.map(offer => offer.fit))
  claim if request.shares_sizes { has_no_needless_size(result.offers) }

  // Without sharing, there are no sizes but the devices' own. With it, those still decide who must
  // be served.
  claim every offer in result.offers {
    request.shares_sizes or is_own_size(request, target, offer.fit)
  }

  claim every fit: Fit {
    every device in request.devices {
      if is_own_size(request, target, fit) and meets_limits(fit, device.demands) {
        any offer in result.offers { offer.devices.has(device) }
      }
    }
  }

  var own = List<Fit>(), groups = List<Choice>(), unserved = List<Unserved>()
  for at, device in request.devices {
    invariant are_choices_for(groups, request, target)
    invariant every fit in own {
      is_own_size(request, target, fit) and is_playable_size(request, target, fit)
    }

    invariant every entry in unserved {
      request.devices.has(entry.device) and is_refused(request, target, entry)
    }

    invariant every done in request.devices[..at] {
      if solver.best_fit(request.source, target.frame, done.demands, request.policy) returns best {
        own.has(best)
      }
    }

    invariant every done in request.devices[..at] {
      done.plays_any(own) or any entry in unserved { entry.device == done }
    }

    choice = choose(request, target, device.demands) catch e {
      unserved.push(Unserved { device, refusal: e })
      continue
    }

    own.push(choice.fit)
    if request.shares_sizes and not join(edit groups, request, target, device.demands) {
      groups.push(choice)
    }
  }

  // No device's own size is missing. Without this step, the proof takes a long search.
  prove every fit: Fit {
    if is_own_size(request, target, fit) { own.has(fit) }
  }

  var fits = largest_first(own)
  if request.shares_sizes {
    fits = shared_sizes(groups.map(group => group.fit), fits, request.devices)
  }

  prove every fit in fits { is_playable_size(request, target, fit) }

  // Every device plays one of the sizes, or else was refused.
  prove every device in request.devices {
    if device.plays_any(own) { device.plays_any(fits) }
  }

  prove every device in request.devices {
    device.plays_any(fits) or any entry in unserved { entry.device == device }
  }

  unserved.retain(entry => not entry.device.plays_any(fits))
  offers = list_devices(fits, request.devices)

  // Without sharing, each device's own size is offered. The proof needs this step to see that.
  prove every fit in own {
    if not request.shares_sizes {
      fits.has(fit) and any offer in offers { offer.fit == fit }
    }
  }

  Rung { target, offers, unserved }
}

fn list_devices(fits: [Fit], devices: [Device]) -> List<Offer> {
  claim result.map(offer => offer.fit) == fits
  claim every fit in fits {
    any offer in result { offer.fit == fit }
  }

  claim every offer in result {
    fits.has(offer.fit) and every device: Device {
      offer.devices.has(device) == (devices.has(device) and device.plays(offer.fit))
    }
  }

  claim every device in devices {
    device.plays_any(fits) == any offer in result { offer.devices.has(device) }
  }

  claim if (every fit in fits { is_needed(fit, fits, devices) }) { has_no_needless_size(result) }

  offers = fits.map(fit => Offer { fit, devices: devices.filter(device => device.plays(fit)) })

  // A device that needs a size is listed for it, and for no other.
  prove every offer in offers {
    every device in devices {
      if plays_only(device, offer.fit, fits) {
        offer.devices.has(device)
          and every other in offers { other.fit == offer.fit or not other.devices.has(device) }
      }
    }
  }

  offers
}

// Drops repeats. Sizes of the same area stay in the order given.
fn largest_first(sizes: [Fit]) -> List<Fit> {
  claim every fit in result { sizes.has(fit) }
  claim every fit in sizes { result.has(fit) }
  claim is_in_order(result)

  var fits = List<Fit>()
  for size in sizes {
    invariant every i, fit in fits { not fits[..i].has(fit) }

    fits.push_unique(size)
  }

  fits.sort_by(fit => -fit.frame.area())
  fits
}

// A device with no size of its own is in no group, so it may play none of the groups' sizes. It
// then keeps the first unshared size that it plays.
fn shared_sizes(of_groups: [Fit], unshared: [Fit], devices: [Device]) -> List<Fit> {
  claim every fit in result { of_groups.has(fit) or unshared.has(fit) }
  claim serves_as_many(result, unshared, devices)
  claim is_in_order(result)
  claim every fit in result { is_needed(fit, result, devices) }

  left_out = devices.filter(device => not device.plays_any(of_groups))
  kept = left_out.filter_map(device => first_played(device, unshared))
  without_needless(largest_first(of_groups + kept), devices)
}

// Goes from last to first, and drops each size whose devices all play others that remain.
fn without_needless(sizes: [Fit], devices: [Device]) -> List<Fit> {
  claim every fit in result { sizes.has(fit) and is_needed(fit, result, devices) }
  claim serves_as_many(result, sizes, devices)
  claim if is_in_order(sizes) { is_in_order(result) }

  var fits = copy sizes
  for at in reverse 0..sizes.size {
    invariant every i in at..fits.size { is_needed(fits[i], fits, devices) }
    invariant serves_as_many(fits, sizes, devices)

    if not is_needed(fits[at], fits, devices) { _ = fits.remove(at) }
  }

  fits
}

fn is_needed(fit: Fit, fits: [Fit], devices: [Device]) -> Bool {
  devices.any(device => plays_only(device, fit, fits))
}

// Whether the device plays this size, and no other of the `fits`.
fn plays_only(device: Device, fit: Fit, fits: [Fit]) -> Bool {
  device.plays(fit) and fits.all(other => not device.plays(other) or other == fit)
}

fn first_played(device: Device, fits: [Fit]) -> Fit? { fits.first_where(fit => device.plays(fit)) }

// Whether each device that plays one of the `others` also plays one of the `fits`.
spec fn serves_as_many(fits: [Fit], others: [Fit], devices: [Device]) -> Bool {
  every device in devices {
    if device.plays_any(others) { device.plays_any(fits) }
  }
}

fn choose(request: Request, target: Target, demands: Demands) -> Choice {
  Choice { demands, fit: solver.best_fit(request.source, target.frame, demands, request.policy) }
}

// Adds the demands to the first choice that still has a size with them. Returns false if none does.
fn join(edit choices: List<Choice>, request: Request, target: Target, demands: Demands) -> Bool {
  claim if are_choices_for(old choices, request, target) {
    are_choices_for(choices, request, target)
  }

  claim if result {
    any choice in choices { choice.includes(demands) }
  }

  // No device loses its size when another joins it.
  claim every earlier: Demands {
    if (any choice in old choices { choice.includes(earlier) }) {
      any choice in choices { choice.includes(earlier) }
    }
  }

  for at, edit choice in choices {
    both = choice.demands.combined(demands) else continue
    choice = choose(request, target, both) catch Refusal(_) { continue }
    prove choice.includes(demands)
    prove every earlier: Demands {
      if (old choices)[at].includes(earlier) { choice.includes(earlier) }
    }

    return true
  }

  false
}

// Returns whether every target has a size, and every device has one at some target.
pub fn is_complete(rungs: [Rung], devices: [Device]) -> Bool {
  claim result
    == ((every rung in rungs { rung.offers.size > 0 }) and every device in devices {
      any rung in rungs {
        any offer in rung.offers { offer.devices.has(device) }
      }
    })

  rungs.all(rung => not rung.offers.is_empty())
    and devices.all(device => rungs.any(rung => rung.serves(device)))
}

fn Rung.serves(self, device: Device) -> Bool { @offers.any(offer => offer.devices.has(device)) }
