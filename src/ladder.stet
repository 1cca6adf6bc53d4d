// Builds the ladder: for each target, its sizes and the devices that they serve.
import ./device { Demands, Device }
import ./fit { Fit }
import ./geometry { Frame }
import ./solver { Policy, Refusal, meets_limits }
import ./source { Source }

// A size has to fit in `frame`. `name` is how the engineer wrote it.
pub data Target { name: Text, frame: Frame }

pub data Request {
  source: Source,
  targets: List<Target>,
  devices: List<Device>,
  policy: Policy,
  shares_sizes: Bool = false,  // whether fewer sizes matter more than each device's best
}

pub data Offer { fit: Fit, devices: List<Device> }
pub data Unserved { device: Device, refusal: Refusal }
pub data Rung { target: Target, offers: List<Offer>, unserved: List<Unserved> }

pub fn build(request: Request) -> List<Rung> {
  claim result.map(rung => rung.target) == request.targets

  // Every size is a fit of this source, and lists just the devices whose limits it meets.
  claim every rung in result {
    every offer in rung.offers { is_true_offer(request, offer) }
  }

  request.targets.map(target => build_rung(request, target))
}

pub spec fn is_true_offer(request: Request, offer: Offer) -> Bool {
  offer.fit.source == request.source
    and (every device in offer.devices { meets_limits(offer.fit, device.demands) })
    and every device in request.devices {
      if meets_limits(offer.fit, device.demands) { offer.devices.has(device) }
    }
}

fn plays(device: Device, fit: Fit) -> Bool { device.demands.accept(fit.frame, fit.pixel) }

// A size, and the demands that it was chosen for.
type Choice { demands: Demands, fit: Fit }

// Each device has a size chosen for it, and is also listed for the other sizes that it can play.
fn build_rung(request: Request, target: Target) -> Rung {
  claim result.target == target
  claim every offer in result.offers { is_true_offer(request, offer) }

  var choices = List<Choice>(), unserved = List<Unserved>()
  for device in request.devices {
    invariant every choice in choices { choice.fit.source == request.source }

    choice = choose(request, target, device.demands) catch e {
      unserved.push(Unserved { device, refusal: e })
      continue
    }

    if request.shares_sizes and join(edit choices, request, target, device.demands) { continue }
    choices.push(choice)
  }

  var fits = List<Fit>()
  for choice in choices {
    invariant every fit in fits { fit.source == request.source }

    fits.push_unique(choice.fit)
  }

  fits.sort_by(fit => -fit.frame.area())
  unserved.retain(entry => not fits.any(fit => plays(entry.device, fit)))
  offers = fits.map(fit => Offer { fit, devices: request.devices.filter(each => plays(each, fit)) })
  Rung { target, offers, unserved }
}

fn choose(request: Request, target: Target, demands: Demands) -> Choice {
  Choice { demands, fit: solver.best_fit(request.source, target.frame, demands, request.policy) }
}

// Adds the demands to the first choice that still has a size with them. Returns false if none does.
fn join(edit choices: List<Choice>, request: Request, target: Target, demands: Demands) -> Bool {
  claim if (every choice in old choices { choice.fit.source == request.source }) {
    every choice in choices { choice.fit.source == request.source }
  }

  for edit choice in choices {
    both = choice.demands.combined(demands) else continue
    choice = choose(request, target, both) catch Refusal(_) { continue }
    return true
  }

  false
}

// Returns whether every target has a size, and every device has one at some target.
pub fn is_complete(rungs: [Rung], devices: [Device]) -> Bool {
  rungs.all(rung => not rung.offers.is_empty())
    and devices.all(device => rungs.any(rung => rung.serves(device)))
}

fn Rung.serves(self, device: Device) -> Bool { @offers.any(offer => offer.devices.has(device)) }
