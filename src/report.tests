import ./device { Demands, Device }
import ./ladder { Request, Target }
import ./read_back
import ./solver { Policy }
import ./window { Percent }

test "numbers of any size in range make a ladder and a table" (
  source: Source,
  frame: Frame,
  demands: (Demands, Demands),
  slack: Percent,
  shares_sizes: Bool,
  shows_filters: Bool,
) {
  devices = [Device { name: "a", demands: demands.0 }, Device { name: "b", demands: demands.1 }]
  policy = Policy { slack, methods: [:pixel, :crop, :pad] }
  targets = [Target { name: "box", frame }]
  request = Request { source, targets, devices, policy, shares_sizes }
  rungs = ladder.build(request)
  text = render(source, rungs, shows_filters)
  read_back.check_output(text, request, rungs, shows_filters)

  // A device is either served or named as unserved, and never both.
  for device in devices {
    is_served = rungs[0].offers.any(offer => offer.devices.has(device))
    expect is_served != text.contains("box doesn't serve {device.name}")
  }
}
