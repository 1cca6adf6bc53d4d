expect source_frame("65535x1") == Frame(65_535, 1)
expect pixel_shape("128:90") == Ratio(64, 45)
expect target("1280x720") == Target { name: "1280x720", frame: Frame(1280, 720) }
expect target("720p") == Target { name: "720p", frame: Frame(65_535, 720) }
expect methods("none") == [] and methods("pad,pad") == [:pad]
expect methods("none,pad") fails Mistake { .. }

test "a number has to be plain digits, and in range" {
  bad = each("", "0", "65536", "-2", "+2", "1.5", " 2", "99999999999999999999999")
  expect source_frame("{bad}x10") fails Mistake { .. }
  expect source_frame("10x{bad}") fails Mistake { .. }
  expect pixel_shape("1:{bad}") fails Mistake { .. }
  expect target("{bad}p") fails Mistake { .. }
  expect devices(["tv:mod={bad}"]) fails Mistake { .. }
  expect devices(["tv:pixels={bad}"]) fails Mistake { .. }
}

test "a chroma format is one of three, written just so" {
  expect chroma_format("420") == :yuv420
  expect chroma_format("422") == :yuv422
  expect chroma_format("444") == :yuv444

  bad = each("", "411", "42", "0420", "+420", " 420", "4:2:0", "yuv420")
  expect chroma_format(bad) fails Mistake { .. }
}

test "a protected area is centered or placed, and has to be inside the source" {
  source = Frame(1920, 1080)
  expect protected_area("1900x1000", source) == Area { left: 10, top: 40, size: Frame(1900, 1000) }
  expect protected_area("1900x1000+20+0", source) == Area { left: 20, size: Frame(1900, 1000) }

  bad = each("1921x10", "1900x1000+21+0", "1900x1000+0+81", "9x9+1", "9x9+", "9x9+1+1+1", "0x0")
  expect protected_area(bad, source) fails Mistake { .. }
}

test "reads each of a device's demands" {
  expect parse_device("web") == Device { name: "web", demands: Demands {} }
  expect parse_device("tv:mod=16").demands == Demands { width_mod: 16, height_mod: 16 }
  expect parse_device("tv:pixels=square").demands.max_pixel_term == 1
  expect parse_device("tv:pixels=any").demands.max_pixel_term == 65_535
  expect parse_device("tv:pixels=255,max=720x576,mod=16x8").demands
    == Demands { width_mod: 16, height_mod: 8, max_frame: Frame(720, 576), max_pixel_term: 255 }
}

test "a device that's written wrongly is refused" {
  bad = each("", ":mod=2", "mod=16", "tv,mod", "tv:", "tv:mod", "tv:mode=2", "tv:mod=2,mod=4")
  expect devices([bad]) fails Mistake { .. }
}

expect devices(["tv\nweb"]) fails Mistake { .. }

expect devices(["tv", "tv:mod=2"]) fails Mistake {
  message: `--device "tv:mod=2": another device has that name`,
}

test "a stray space doesn't make a new device" {
  expect devices(["tv:mod=16", "tv "]) fails Mistake { .. }
}

// Spaces of three widths, a zero-width space, a word joiner, a soft hyphen and a byte-order mark.
const unseen = ["", " ", "\u{a0}", "\u{3000}", "\u{200b}", "\u{2060}", "\u{ad}", "\u{feff}"]

test "two names are accepted just if a reader can tell them apart" {
  spellings = [
    ["tv", "t\u{200b}v"],
    ["TV", "T\u{ad}V"],
    ["t v", "t\u{a0}v"],
    ["t\u{e9}l\u{e9}", "te\u{301}le\u{301}"],
    ["tele", "te\u{2060}le"],
  ]

  (one, other) = (each(0..spellings.size), each(0..spellings.size))
  name = spellings[other][each(0, 1)]
  for start in unseen {
    for end in unseen {
      count = (devices([spellings[one][0], "{start}{name}{end}:mod=2"]).size) catch _ { 0 }
      expect count == if one == other { 0 } else { 2 }
    }
  }
}

test "a name has to have something to see" {
  expect devices(["{each(unseen)}{each(unseen)}:mod=2"]) fails Mistake { .. }
}

test "no text makes a reader panic" (text: Text) {
  _ = source_frame(text) catch _ { Frame(1, 1) }
  _ = pixel_shape(text) catch _ { geometry.square }
  _ = protected_area("9x9+{text}", Frame(20, 20)) catch _ { Area { size: Frame(1, 1) } }
  _ = target(text) catch _ { target("1p") }
  _ = devices([text, "tv:{text}", "box:mod={text}"]) catch _ { [] }
}
