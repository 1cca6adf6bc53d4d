// Builds the ladder: for each target, its sizes and the devices that they serve.
import ./device { Device }
import ./fit { Fit }
import ./geometry { Frame }
import ./solver { Policy, Refusal }
import ./source { Source }

// A size has to fit in `frame`. `name` is how the engineer wrote it.
pub data Target { name: Text, frame: Frame }

pub data Request { source: Source, targets: List<Target>, devices: List<Device>, policy: Policy }

pub data Offer { fit: Fit, devices: List<Device> }
pub data Unserved { device: Device, refusal: Refusal }
pub data Rung { target: Target, offers: List<Offer>, unserved: List<Unserved> }

pub fn build(request: Request) -> List<Rung> {
  request.targets.map(target => build_rung(request, target))
}

fn plays(device: Device, fit: Fit) -> Bool { device.demands.accept(fit.frame, fit.pixel) }

// Each device gets its own best size, and is also listed for the other sizes that it can play.
fn build_rung(request: Request, target: Target) -> Rung {
  var fits = List<Fit>(), unserved = List<Unserved>()
  for device in request.devices {
    fit = solver.best_fit(request.source, target.frame, device.demands, request.policy) catch e {
      unserved.push(Unserved { device, refusal: e })
      continue
    }

    fits.push_unique(fit)
  }

  fits.sort_by(fit => -fit.frame.area())
  unserved.retain(entry => not fits.any(fit => plays(entry.device, fit)))
  offers = fits.map(fit => Offer { fit, devices: request.devices.filter(each => plays(each, fit)) })
  Rung { target, offers, unserved }
}

// Returns whether every target has a size, and every device has one at some target.
pub fn is_complete(rungs: [Rung], devices: [Device]) -> Bool {
  rungs.all(rung => not rung.offers.is_empty())
    and devices.all(device => rungs.any(rung => rung.serves(device)))
}

fn Rung.serves(self, device: Device) -> Bool { @offers.any(offer => offer.devices.has(device)) }
