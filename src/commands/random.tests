// Draws random requests, runs each as a command, and reads back what it prints.
import server/scenarios { run_command }
import ../cases
import ../chroma { Chroma }
import ../device { Device }
import ../fit { Compromise }
import ../ladder { Request }
import ../read_back
import ../solver { Policy }
import ../source { Side, Source }
import ./tool { with_tool }

with scenarios

fn device_argument(device: Device) -> Text {
  demands = device.demands
  pixels = if demands.max_pixel_term == 65_535 { "any" } else { "{demands.max_pixel_term}" }
  mods = "{demands.width_mod}x{demands.height_mod}"
  "{device.name}:mod={mods},max={demands.max_frame},pixels={pixels}"
}

fn command_line(request: Request) -> Text {
  Source { frame, pixel, protected, chroma, cut_from } = request.source
  Policy { slack, methods } = request.policy
  allowed = if methods.is_empty() { "none" } else { methods.map(method => method.name).join(",") }
  var line = "{frame} --pixel {pixel} --chroma {chroma.digits} --slack {slack} --allow {allowed}"
  line.add(" --protect {protected.size}+{protected.left}+{protected.top}")
  for target in request.targets { line.add(" -t {target.name}") }
  for device in request.devices { line.add(" -d {device_argument(device)}") }
  if request.shares_sizes { line.add(" --share") }
  if cut_from is some(side) { line.add(" --cut-from {side.name}") }
  line
}

// Checks what the command prints and its exit code, and returns the compromises that it printed.
fn check_command(request: Request) -> List<Compromise> {
  result = run_command(command_line(request))
  rungs = ladder.build(request)
  read_back.check_output(result.stdout, request, rungs, shows_filters: false)

  with_filters = run_command("{command_line(request)} --filters")
  read_back.check_output(with_filters.stdout, request, rungs, shows_filters: true)
  expect with_filters.exit_code == result.exit_code

  offers = rungs.flat_map(rung => rung.offers)
  has_gap = rungs.any(rung => rung.offers.is_empty())
    or request.devices.any(device => offers.all(offer => not offer.devices.has(device)))
  expect result.exit_code == if has_gap { 1 } else { 0 }

  offers.map(offer => offer.fit.compromise)
}

test "a printed table keeps the spec's rules, and reads back as its ladder" {
  set_time_limit(120s)
  chroma = each(Chroma.all)
  with_tool(() => {
    var printed = List<Compromise>()
    for seed in 0..400 {
      shares_sizes = seed % 2 == 0
      printed += check_command(cases.request(u64(seed), cases.small, chroma, shares_sizes))
      printed += check_command(cases.request(u64(seed), cases.film, chroma, shares_sizes))
    }

    expect cases.rarest_count(printed) > 50
  })
}

// Checks that the side changes nothing but where cuts are, and returns whether it moved any.
fn check_cut_from(request: Request, side: Side) -> Bool {
  one_sided = Request { ..request, source: Source { ..request.source, cut_from: side } }
  _ = check_command(one_sided)

  (before, after) = (run_command(command_line(request)), run_command(command_line(one_sided)))
  expect read_back.with_total_cuts(after.stdout) == read_back.with_total_cuts(before.stdout)
  expect (after.exit_code, after.stderr) == (before.exit_code, before.stderr)
  after.stdout != before.stdout
}

test "--cut-from only moves cuts, and the table and its filters keep the rules" {
  set_time_limit(120s)
  (chroma, side) = (each(Chroma.all), each(Side.all))
  with_tool(() => {
    var moved = 0
    for seed in 0..800 {
      shares_sizes = seed % 2 == 0
      small = cases.request(u64(seed), cases.small, chroma, shares_sizes)
      film = cases.request(u64(seed), cases.film, chroma, shares_sizes)
      moved += [small, film].count(request => check_cut_from(request, side))
    }

    expect moved > 10
  })
}
