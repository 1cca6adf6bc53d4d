// Builds the ladder: for each target, its sizes and the devices that they serve.
part sharing

import ./device { Demands, Device }
import ./fit { Fit }
import ./geometry { Frame }
import ./solver { Policy, Refusal, is_size_for, meets_limits }
import ./source { Source }

// A size has to fit in `frame`. `name` is how the engineer wrote it.
pub data Target { name: Text, frame: Frame }

pub data Request {
  source: Source,
  targets: List<Target>,
  devices: List<Device>,
  policy: Policy,
  shares_sizes: Bool = false,  // whether fewer sizes matter more than each device's best
}

pub data Offer { fit: Fit, devices: List<Device> }
pub data Unserved { device: Device, refusal: Refusal }
pub data Rung { target: Target, offers: List<Offer>, unserved: List<Unserved> }

pub fn build(request: Request) -> List<Rung> {
  claim result.map(rung => rung.target) == request.targets

  claim every rung in result {
    every offer in rung.offers { is_true_offer(request, rung.target, offer) }
  }

  claim every rung in result { accounts_for_devices(request, rung) }
  claim every rung in result { follows_solver(request, rung) }
  claim every rung in result { is_in_order(rung.offers.map(offer => offer.fit)) }
  claim every rung in result {
    if request.shares_sizes { has_no_needless_size(rung.offers) }
  }

  request.targets.map(target => build_rung(request, target))
}

// A device that's served at a target without sharing is served there with it.
pub proof fn sharing_loses_no_device(request: Request, target: Target, device: Device) {
  claim if build_rung(Request { ..request, shares_sizes: false }, target) returns unshared
      and build_rung(Request { ..request, shares_sizes: true }, target) returns shared {
    if unshared.serves(device) { shared.serves(device) }
  }

  // Each unshared size is some device's own, and sharing serves every device that plays one of
  // those.
  spec sharing = Request { ..request, shares_sizes: true }
  if build_rung(Request { ..request, shares_sizes: false }, target) returns unshared
      and build_rung(sharing, target) returns shared {
    prove every offer in unshared.offers { is_own_size(sharing, target, offer.fit) }
    prove every offer in unshared.offers {
      if offer.devices.has(device) {
        request.devices.has(device) and meets_limits(offer.fit, device.demands)
      }
    }

    prove every offer in unshared.offers {
      if offer.devices.has(device) {
        any other in shared.offers { other.devices.has(device) }
      }
    }
  }
}

// The size fits in its target, and lists just the devices whose limits it meets: one or more.
pub spec fn is_true_offer(request: Request, target: Target, offer: Offer) -> Bool {
  is_size_for(offer.fit, request.source, target.frame, request.policy)
    and not offer.devices.is_empty()
    and (every device in offer.devices {
      request.devices.has(device) and meets_limits(offer.fit, device.demands)
    })
    and every device in request.devices {
      if meets_limits(offer.fit, device.demands) { offer.devices.has(device) }
    }
}

// Each device is either listed for a size or named as unserved, and never both.
pub spec fn accounts_for_devices(request: Request, rung: Rung) -> Bool {
  (every entry in rung.unserved { request.devices.has(entry.device) })
    and every device in request.devices {
      (any offer in rung.offers { offer.devices.has(device) })
        != (any entry in rung.unserved { entry.device == device })
    }
}

// A device is unserved only for the solver's reason. Without sharing, it gets the solver's size.
pub spec fn follows_solver(request: Request, rung: Rung) -> Bool {
  (every entry in rung.unserved { is_refused(request, rung.target, entry) })
    and every device in request.devices {
      if not request.shares_sizes
          and solver.best_fit(
            request.source, rung.target.frame, device.demands, request.policy,
          ) returns best {
        any offer in rung.offers { offer.fit == best }
      }
    }
}

spec fn is_refused(request: Request, target: Target, entry: Unserved) -> Bool {
  solver.best_fit(request.source, target.frame, entry.device.demands, request.policy) fails reason
    and reason == entry.refusal
}

// The largest size comes first, and none is repeated.
pub spec fn is_in_order(fits: [Fit]) -> Bool {
  every later, fit in fits {
    every earlier in 0..later {
      fits[earlier] != fit and fits[earlier].frame.area() >= fit.frame.area()
    }
  }
}

// Every size is some device's only one.
pub spec fn has_no_needless_size(offers: [Offer]) -> Bool {
  every offer in offers {
    any device in offer.devices {
      every other in offers { other.fit == offer.fit or not other.devices.has(device) }
    }
  }
}

// The size that a device gets alone, and that device's demands.
type OwnSize { demands: Demands, fit: Fit }
  claim meets_limits(@fit, @demands)

// Whether it's the size that one of the devices would get alone.
spec fn is_own_size(request: Request, target: Target, fit: Fit) -> Bool {
  any device in request.devices {
    solver.best_fit_if_any(request.source, target.frame, device.demands, request.policy) == fit
  }
}

spec fn is_playable_size(request: Request, target: Target, fit: Fit) -> Bool {
  is_size_for(fit, request.source, target.frame, request.policy)
    and any device in request.devices { meets_limits(fit, device.demands) }
}

// A device is listed for every size that it can play, whichever device that size was chosen for. So
// one that the solver refuses may still be served.
fn build_rung(request: Request, target: Target) -> Rung {
  claim result.target == target
  claim every offer in result.offers { is_true_offer(request, target, offer) }
  claim accounts_for_devices(request, result)
  claim follows_solver(request, result)
  claim is_in_order(result.offers.map(offer => offer.fit))
  claim if request.shares_sizes { has_no_needless_size(result.offers) }

  // Without sharing, there are no sizes but the devices' own. With it, those still decide who must
  // be served.
  claim every offer in result.offers {
    request.shares_sizes or is_own_size(request, target, offer.fit)
  }

  claim every fit: Fit {
    every device in request.devices {
      if is_own_size(request, target, fit) and meets_limits(fit, device.demands) {
        any offer in result.offers { offer.devices.has(device) }
      }
    }
  }

  (own, refused) = own_sizes(request, target)
  fits = offered_sizes(request, target, own)

  // Without this step, the proof of `follows_solver` takes a long search.
  prove every device in request.devices {
    if not request.shares_sizes
        and solver.best_fit(
          request.source, target.frame, device.demands, request.policy,
        ) returns best {
      fits.has(best)
    }
  }

  Rung {
    target,
    offers: list_devices(fits, request.devices),
    unserved: still_unserved(refused, fits),
  }
}

// Asks the solver about each device alone. Returns the sizes that it finds, and the devices that it
// refuses.
fn own_sizes(request: Request, target: Target) -> (List<OwnSize>, List<Unserved>) {
  claim every size in result.0 {
    is_own_size(request, target, size.fit) and is_playable_size(request, target, size.fit)
  }

  claim every device in request.devices {
    if solver.best_fit(request.source, target.frame, device.demands, request.policy) returns best {
      any size in result.0 { size.fit == best }
    }
  }

  claim every fit: Fit {
    if is_own_size(request, target, fit) {
      any size in result.0 { size.fit == fit }
    }
  }

  claim every entry in result.1 {
    request.devices.has(entry.device) and is_refused(request, target, entry)
  }

  claim every device in request.devices {
    (any size in result.0 { device.plays(size.fit) })
      or any entry in result.1 { entry.device == device }
  }

  var own = List<OwnSize>(), refused = List<Unserved>()
  for at, device in request.devices {
    invariant every size in own {
      is_own_size(request, target, size.fit) and is_playable_size(request, target, size.fit)
    }

    invariant every done in request.devices[..at] {
      if solver.best_fit(request.source, target.frame, done.demands, request.policy) returns best {
        any size in own { size.fit == best }
      }
    }

    invariant every done in request.devices[..at] {
      (any size in own { done.plays(size.fit) }) or any entry in refused { entry.device == done }
    }

    fit = solver.best_fit(request.source, target.frame, device.demands, request.policy) catch e {
      refused.push(Unserved { device, refusal: e })
      continue
    }

    own.push(OwnSize { demands: device.demands, fit })
  }

  (own, refused)
}

// Returns the sizes that get a row: the devices' own, or else the ones that they share.
fn offered_sizes(request: Request, target: Target, own: [OwnSize]) -> List<Fit> {
  proved require every size in own { is_playable_size(request, target, size.fit) }
  claim is_in_order(result)
  claim every fit in result { is_playable_size(request, target, fit) }

  claim every device in request.devices {
    if (any size in own { device.plays(size.fit) }) { device.plays_any(result) }
  }

  claim if request.shares_sizes {
    every fit in result { is_needed(fit, result, request.devices) }
  } else {
    (every size in own { result.has(size.fit) }) and every fit in result {
      any size in own { size.fit == fit }
    }
  }

  unshared = largest_first(own.map(size => size.fit))
  if not request.shares_sizes { return unshared }

  of_groups = form_groups(request, target, own).map(group => group.fit)
  shared_sizes(of_groups, unshared, request.devices)
}

fn still_unserved(take refused: List<Unserved>, fits: [Fit]) -> List<Unserved> {
  refused.retain(entry => not entry.device.plays_any(fits))
  refused
}

fn list_devices(fits: [Fit], devices: [Device]) -> List<Offer> {
  claim result.map(offer => offer.fit) == fits
  claim every fit in fits {
    any offer in result { offer.fit == fit }
  }

  claim every offer in result {
    fits.has(offer.fit) and every device: Device {
      offer.devices.has(device) == (devices.has(device) and device.plays(offer.fit))
    }
  }

  claim every offer in result {
    if (any device in devices { meets_limits(offer.fit, device.demands) }) {
      not offer.devices.is_empty()
    }
  }

  claim every device in devices {
    device.plays_any(fits) == any offer in result { offer.devices.has(device) }
  }

  claim if (every fit in fits { is_needed(fit, fits, devices) }) { has_no_needless_size(result) }

  offers = fits.map(fit => Offer { fit, devices: devices.filter(device => device.plays(fit)) })

  // A device that needs a size is listed for it, and for no other.
  prove every offer in offers {
    every device in devices {
      if plays_only(device, offer.fit, fits) {
        offer.devices.has(device)
          and every other in offers { other.fit == offer.fit or not other.devices.has(device) }
      }
    }
  }

  offers
}

// Drops repeats. Sizes of the same area stay in the order given.
fn largest_first(sizes: [Fit]) -> List<Fit> {
  claim every fit in result { sizes.has(fit) }
  claim every fit in sizes { result.has(fit) }
  claim is_in_order(result)

  var fits = List<Fit>()
  for size in sizes {
    invariant every i, fit in fits { not fits[..i].has(fit) }

    fits.push_unique(size)
  }

  fits.sort_by(fit => -fit.frame.area())
  fits
}

// Returns whether every target has a size, and every device has one at some target.
pub fn is_complete(rungs: [Rung], devices: [Device]) -> Bool {
  claim result
    == ((every rung in rungs { rung.offers.size > 0 }) and every device in devices {
      any rung in rungs {
        any offer in rung.offers { offer.devices.has(device) }
      }
    })

  rungs.all(rung => not rung.offers.is_empty())
    and devices.all(device => rungs.any(rung => rung.serves(device)))
}

fn Rung.serves(self, device: Device) -> Bool { @offers.any(offer => offer.devices.has(device)) }
