// The command: reads a request from the arguments, and prints its ladder.
import cli
import io
import system
import ./ladder { Request }
import ./notation
import ./report
import ./solver { Policy }
import ./source { Side, Source }
import ./window { Percent }

type OneOrMore = List<Text> where it.size > 0, "is needed at least once"

// Finds video frame sizes that keep a film's shape and meet each device's limits.
data Options {
  source: Text,
  pixel: Text = "1:1",  // the shape of the source's pixels
  protect: Text?,  // the area that no crop may cut, as WxH or WxH+LEFT+TOP (all of it by default)
  targets: OneOrMore,  // a box to fit in, such as 1280x720, or a height, such as 720p
  devices: OneOrMore,  // NAME, or with demands, NAME:mod=16x8,max=1920x1080,pixels=any
  slack: Percent = 5,  // how far below a target a size may be, for a better shape
  allow: Text = "pixel,crop,pad",  // the compromises to use, best first, or none
  share: Bool,  // give devices one size for each target where they can share it
  chroma: Text = "444",  // 420 keeps sizes, cuts and bars even, 422 only across, and 444 neither
  cut_from: Side?,  // the side that a crop takes its cut from, as far as --protect allows
  filters: Bool,  // add a column with the filter that an encoder needs for each size
}

Options is cli.Cli {
  source as "WIDTHxHEIGHT"
  pixel as "--pixel W:H"
  protect as "--protect AREA"
  targets as "-t --target SIZE"
  devices as "-d --device DEVICE"
  slack as "--slack PERCENT"
  allow as "--allow LIST"
  chroma as "--chroma FORMAT"
  cut_from as "--cut-from SIDE"
}

fn read_source(options: Options) -> Source {
  whole = Source {
    ..Source(notation.source_frame(options.source), notation.pixel_shape(options.pixel)),
    chroma: notation.chroma_format(options.chroma),
    cut_from: options.cut_from,
  }

  area = options.protect else return whole
  Source { ..whole, protected: notation.protected_area(area, whole.frame) }
}

fn read_request(options: Options) -> Request {
  var targets = List<ladder.Target>()
  for text in options.targets { targets.push(notation.target(text)) }

  Request {
    source: read_source(options),
    targets,
    devices: notation.devices(options.devices),
    policy: Policy { slack: options.slack, methods: notation.methods(options.allow) },
    shares_sizes: options.share,
  }
}

fn report_error(exit_code: u8, message: Str) -> u8 {
  io.report(exit_code, "ladder: {system.unquoted_line(message)}")
}

fn main() -> u8 {
  options = cli.read<Options>("ladder", reject_repeats: true) catch e { return cli.report(e) }
  request = read_request(options) catch e { return report_error(2, e.message) }
  rungs = ladder.build(request)
  io.with_stdout(print => print(report.render(request.source, rungs, options.filters))) catch e {
    return report_error(3, "the output is incomplete: {e.text()}")
  }

  if ladder.is_complete(rungs, request.devices) { return 0 }
  report_error(1, "a target or a device has no size at all")
}
