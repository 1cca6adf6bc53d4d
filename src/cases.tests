// Random cases for the tests. Generated numbers lean toward the ends of their ranges, so a seed
// picks each case.
import random { Rng }
import ./chroma { Chroma }
import ./device { Demands, Device }
import ./fit { Compromise }
import ./geometry { Area, Frame }
import ./ladder { Request, Target }
import ./ratio { Ratio }
import ./solver { Method, Policy }
import ./source { Side, Source }

pub data Case { source: Source, target: Frame, demands: Demands, policy: Policy }

pub fn Case.with_cut_from(self, side: Side) -> Case {
  Case { ..self, source: Source { ..@source, cut_from: side } }
}

// In a small case, ties and pictures of a pixel or two are common.
pub fn small(seed: u64, chroma: Chroma) -> Case {
  var rng = random.new(seed)
  frame = Frame(1 + rng.below(48), 1 + rng.below(48))
  pixels = [Ratio(1, 1), Ratio(1, 1), Ratio(4, 3), Ratio(8, 9), Ratio(16, 15), Ratio(1, 2)]
  protected = protected_area(edit rng, frame, margins: 8)
  methods = some_methods(edit rng)
  Case {
    source: Source { frame, pixel: pixels[rng.below(6)], protected, chroma },
    target: Frame(1 + rng.below(60), 1 + rng.below(60)),
    demands: Demands {
      width_mod: 1 + rng.below(6),
      height_mod: 1 + rng.below(6),
      max_frame: Frame(20 + rng.below(60), 20 + rng.below(60)),
      max_pixel_term: [1, 1, 4, 9, 16][rng.below(5)],
    },
    policy: Policy { slack: [0, 5, 20, 50, 100][rng.below(5)], methods },
  }
}

const formats = [
  (Frame(720, 480), Ratio(32, 27)),
  (Frame(704, 480), Ratio(10, 11)),
  (Frame(720, 486), Ratio(4320, 4739)),
  (Frame(720, 576), Ratio(64, 45)),
  (Frame(720, 576), Ratio(59, 54)),
  (Frame(1440, 1080), Ratio(4, 3)),
  (Frame(1828, 1556), Ratio(2, 1)),
  (Frame(1080, 1920), Ratio(1, 1)),
  (Frame(1920, 1080), Ratio(1, 1)),
  (Frame(1998, 1080), Ratio(1, 1)),
  (Frame(2048, 858), Ratio(1, 1)),
  (Frame(3840, 2160), Ratio(1, 1)),
  (Frame(4096, 1716), Ratio(1, 1)),
  (Frame(8192, 4320), Ratio(1, 1)),
]

const boxes = [
  Frame(426, 240),
  Frame(640, 360),
  Frame(854, 480),
  Frame(720, 576),
  Frame(1280, 720),
  Frame(1920, 1080),
  Frame(1920, 1088),
  Frame(3840, 2160),
  Frame(7680, 4320),
]

// A film in a real format, with the targets and demands that a real service has.
pub fn film(seed: u64, chroma: Chroma) -> Case {
  var rng = random.new(seed)
  (full, pixel) = pick(edit rng, formats)
  trimmed = Frame(full.width - rng.below(32), full.height - rng.below(140))
  frame = pick(edit rng, [full, trimmed])
  protected = protected_area(edit rng, frame, margins: pick(edit rng, [1, 8, 60, 60]))
  box = pick(edit rng, boxes)
  mod = pick(edit rng, [1, 2, 4, 6, 8, 10, 16, 16, 16, 32, 64])
  unlimited = geometry.largest_frame
  Case {
    source: Source { frame, pixel, protected, chroma },
    target: pick(edit rng, [box, Frame.of_any_width(box.height)]),
    demands: Demands {
      width_mod: mod,
      height_mod: pick(edit rng, [mod, mod, 2, 8, 18]),
      max_frame: pick(edit rng, [
        unlimited,
        unlimited,
        unlimited,
        Frame(1920, 1080),
        Frame(1280, 720),
      ]),
      max_pixel_term: pick(edit rng, [1, 1, 40, 255, 65_535]),
    },
    policy: Policy { slack: pick(edit rng, [0, 2, 5, 5, 10]), methods: some_methods(edit rng) },
  }
}

// Takes a request's source from one case, and each of its targets and devices from another.
pub fn request(
  seed: u64,
  case: fn(u64, Chroma) -> Case,
  chroma: Chroma,
  shares_sizes: Bool,
) -> Request {
  var rng = random.new(seed)
  Case { source, policy, .. } = case(seed, chroma)
  targets = List.filled_by(1 + rng.below(3), _ => {
    named_target(case(u64(rng.below(1 << 32)), chroma).target)
  })

  devices = List.filled_by(1 + rng.below(5), index => {
    Device { name: "d{index}", demands: case(u64(rng.below(1 << 32)), chroma).demands }
  })

  Request { source, targets, devices, policy, shares_sizes }
}

// A small request whose many devices have few frames each. They often have no size of their own, or
// play each other's, and different targets often come to the same sizes.
pub fn crowded(seed: u64, chroma: Chroma, shares_sizes: Bool) -> Request {
  var rng = random.new(~seed)
  Case { source, policy, .. } = small(seed, chroma)
  targets = List.filled_by(6, _ => {
    named_target(Frame(pick(edit rng, [16, 24, 32, 40, geometry.max_pixels]), 8 + rng.below(32)))
  })

  devices = List.filled_by(8, index => {
    demands = Demands {
      width_mod: pick(edit rng, [2, 3, 4, 6, 8, 12]),
      height_mod: pick(edit rng, [2, 3, 4, 6, 8, 12]),
      max_frame: Frame(12 + rng.below(40), 12 + rng.below(40)),
      max_pixel_term: pick(edit rng, [1, 4, 9, 16]),
    }

    Device { name: "d{index}", demands }
  })

  Request { source, targets, devices, policy, shares_sizes }
}

// Names the target as an engineer would write it.
fn named_target(frame: Frame) -> Target {
  name = if frame.has_any_width() { "{frame.height}p" } else { "{frame.width}x{frame.height}" }
  Target { name, frame }
}

// Counts the kind of compromise that's met least often, to show that the cases reach them all.
pub fn rarest_count(compromises: [Compromise]) -> Int {
  var fewest = compromises.count(compromise => compromise is :new_pixel)
  for kind in [Compromise.exact, :rounding, :crop, :padding] {
    fewest = min(fewest, compromises.count(compromise => compromise == kind))
  }

  fewest
}

fn pick<T: Copy>(edit rng: Rng, choices: [T]) -> T { choices[rng.below(choices.size)] }

// Leaves fewer than `margins` columns unprotected, and fewer than as many rows.
fn protected_area(edit rng: Rng, frame: Frame, margins: Int) -> Area {
  size = Frame(max(1, frame.width - rng.below(margins)), max(1, frame.height - rng.below(margins)))
  Area {
    left: rng.below(frame.width - size.width + 1),
    top: rng.below(frame.height - size.height + 1),
    size,
  }
}

fn some_methods(edit rng: Rng) -> List<Method> {
  var methods: List<Method> = [:pixel, :crop, :pad]
  rng.shuffle(edit methods)
  methods.truncate([0, 1, 1, 2, 2, 3][rng.below(6)])
  methods
}
