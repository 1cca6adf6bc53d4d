import ./cases
import ./chroma { Chroma }
import ./device { Demands, Device }
import ./ladder { Request, Target }
import ./read_back
import ./solver { Policy }
import ./window { Percent }

test "numbers of any size in range make a ladder and a table" (
  source: Source,
  frame: Frame,
  demands: (Demands, Demands),
  slack: Percent,
  shares_sizes: Bool,
  shows_filters: Bool,
) {
  devices = [Device { name: "a", demands: demands.0 }, Device { name: "b", demands: demands.1 }]
  policy = Policy { slack, methods: [:pixel, :crop, :pad] }
  targets = [Target { name: "box", frame }]
  request = Request { source, targets, devices, policy, shares_sizes }
  rungs = ladder.build(request)
  text = render(source, rungs, shows_filters)
  read_back.check_output(text, request, rungs, shows_filters)

  // A device is either served or named as unserved, and never both.
  for device in devices {
    is_served = rungs[0].offers.any(offer => offer.devices.has(device))
    expect is_served != text.contains("box doesn't serve {device.name}")
  }
}

test "a table for many coarse devices reads back as its ladder, with nothing printed twice" {
  set_time_limit(120s)
  (chroma, shares_sizes) = (each(Chroma.all), each(false, true))
  for seed in 0..1000 {
    request = cases.crowded(u64(seed), chroma, shares_sizes)
    rungs = ladder.build(request)
    text = render(request.source, rungs, shows_filters: true)
    read_back.check_output(text, request, rungs, shows_filters: true)
  }
}

fn describe_reshaped(source: Source, frame: Frame) -> Text {
  compromise(Fit.reshaped(source, frame, 65_535) else panic("a pixel shape suits the frame"))
}

test "a new pixel is described against the nearer shape before rounding, and a tie goes to 1:1" {
  source = Source(Frame(1000, 1000), Ratio(4, 1))
  expect describe_reshaped(source, Frame(1000, 499)) == "pixels wider than 1:1 (49.900%)"
  expect describe_reshaped(source, Frame(1000, 500)) == "pixels wider than 1:1 (50.000%)"
  expect describe_reshaped(source, Frame(1000, 501)) == "pixels narrower than 4:1 (49.900%)"

  // 577:408 is just above the square root of 2, and 816:577 is just below it.
  scope = Source(Frame(1000, 1000), Ratio(2, 1))
  expect describe_reshaped(scope, Frame(816, 577)) == "pixels narrower than 2:1 (29.290%)"
  expect describe_reshaped(scope, Frame(577, 408)) == "pixels wider than 1:1 (29.290%)"
}
