fn window(shape: Ratio, target: Frame, stride: Pixels, slack: Percent) -> Window {
  demands = Demands { width_mod: stride, height_mod: stride }
  Window.around(target.inscribe(shape), target, demands, slack)
}

const wide = Ratio(16, 9)
const full_hd = Frame(1920, 1080)

test "an exact frame is the largest one within the slack" {
  expect window(wide, full_hd, stride: 8, slack: 0).exact(wide) == full_hd
  expect window(wide, full_hd, stride: 16, slack: 6).exact(wide) is none
  expect window(wide, full_hd, stride: 16, slack: 7).exact(wide) == Frame(1792, 1008)
  expect window(wide, full_hd, stride: 16, slack: 100).exact(wide) == Frame(1792, 1008)
}

test "a window can be cut down" {
  all = window(wide, full_hd, stride: 16, slack: 100)
  expect all.no_wider_than(1791).exact(wide) == Frame(1536, 864)
  expect all.no_taller_than(720).exact(wide) == Frame(1280, 720)
  expect all.no_taller_than(15).is_empty()
}

test "even with no slack, a window reaches the next multiple down" {
  expect not window(wide, full_hd, stride: 64, slack: 0).is_empty()
  expect window(wide, full_hd, stride: 2000, slack: 100).is_empty()
}

test "if one side has to go past the slack, the other may follow it" {
  expect window(wide, Frame(160, 90), stride: 16, slack: 5).nearest(wide, :wider) == Frame(144, 80)
}

test "finds the nearest shape in each direction" {
  near = window(wide, full_hd, stride: 16, slack: 5)
  expect near.nearest(wide, :wider) == Frame(1856, 1040)
  expect near.nearest(wide, :narrower) == Frame(1904, 1072)
  expect window(wide, full_hd, stride: 8, slack: 0).nearest(wide, :wider) is none
}

type Short = Int where 1 <= it <= 40
type Stride = Int where 1 <= it <= 5

test "the nearest frame is the one that trying them all finds" (
  shape: (Short, Short),
  target: (Short, Short),
  stride: Stride,
  slack: Percent,
  direction: Direction,
) {
  wanted = Ratio(shape.0, shape.1)
  near = window(wanted, Frame(target.0, target.1), stride, slack)
  sign = if direction is :wider { 1 } else { -1 }
  var best: Frame? = none
  for rows in near.heights.first..=near.heights.last {
    for columns in near.widths.first..=near.widths.last {
      if sign * (columns * shape.1 - rows * shape.0) <= 0 { continue }
      if best is some(b) and sign * (columns * b.height - rows * b.width) > 0 { continue }
      best = Frame(columns * stride, rows * stride)
    }
  }

  expect near.nearest(wanted, direction) == best
}

test "every inexact frame is offered once, and in order" (
  shape: (Short, Short),
  target: (Short, Short),
  stride: Stride,
  slack: Percent,
) {
  wanted = Ratio(shape.0, shape.1)
  near = window(wanted, Frame(target.0, target.1), stride, slack)
  var offered = List<Frame>()
  _ = near.first_by_nearness<Frame>(wanted, frame => {
    offered.push(frame)
    none
  })

  var count = 0
  for rows in near.heights.first..=near.heights.last {
    for columns in near.widths.first..=near.widths.last {
      if columns * shape.1 == rows * shape.0 { continue }
      expect offered.has(Frame(columns * stride, rows * stride))
      count += 1
    }
  }

  expect offered.size == count
  for i in 1..offered.size { expect not is_better(offered[i], offered[i - 1], wanted) }
}
