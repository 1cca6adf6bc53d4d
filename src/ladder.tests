import ./device { Demands }

const web = Device { name: "web", demands: Demands { width_mod: 2, height_mod: 2 } }
const tv = Device { name: "tv", demands: Demands { width_mod: 16, height_mod: 16 } }
const phone = Device { name: "phone", demands: Demands { max_frame: Frame(1280, 720) } }

fn hd_request(frames: [Frame], devices: [Device]) -> Request {
  Request {
    source: Source(Frame(1920, 1080)),
    targets: frames.map(frame => Target { name: "{frame}", frame }),
    devices,
    policy: Policy { slack: 10, methods: [] },
  }
}

fn Rung.summary(self) -> List<Text> {
  @offers.map(offer => "{offer.fit.frame} {offer.devices.map(device => device.name).join(" ")}")
}

test "a size lists every device that plays it, and the largest comes first" {
  rungs = build(hd_request([Frame(1920, 1080), Frame(1280, 720)], [tv, web, phone]))
  expect rungs[0].summary() == ["1920x1080 web", "1792x1008 tv web"]
  expect rungs[0].unserved == [Unserved { device: phone, refusal: :no_frame }]
  expect rungs[1].summary() == ["1280x720 tv web phone"]
  expect is_complete(rungs, [tv, web, phone])
}

test "a ladder is incomplete if a device or a target has no size" {
  expect not is_complete(build(hd_request([Frame(1920, 1080)], [web, phone])), [web, phone])
  expect not is_complete(build(hd_request([Frame(1920, 1080), Frame(1280, 720)], [phone])), [phone])
}

fn shared_rung(devices: [Device]) -> Rung {
  build(Request { ..hd_request([Frame(1920, 1080)], devices), shares_sizes: true })[0]
}

test "devices can share one size, and one that can't reach the target doesn't shrink it" {
  expect shared_rung([web, phone, tv]).summary() == ["1792x1008 web tv"]
}

test "a device that can't share still gets a size" {
  odd = Device { name: "odd", demands: Demands { height_mod: 135 } }
  expect shared_rung([tv, odd, web]).summary() == ["1920x1080 odd web", "1792x1008 tv web"]
}

test "devices whose common multiple is beyond any frame keep their own sizes" {
  a = Device { name: "a", demands: Demands { width_mod: 1920 } }
  b = Device { name: "b", demands: Demands { width_mod: 1904 } }
  expect shared_rung([a, b]).summary() == ["1920x1080 a", "1904x1071 b"]
}
