// These tests run the real main on a simulated machine.
import server/scenarios { start_command }
import ./commands/tool { expect_incomplete_ladder, expect_ladder, run, with_tool }

with scenarios

test "prints each size with the devices that it serves" {
  arguments = "1920x1080 -t 2160p -t 1080p -t 1280x720"
    + " -d web:mod=2 -d tv:mod=16 -d phone:max=1280x720 --slack 10"
  expect_ladder(arguments, """
    Source: 1920x1080 with 1:1 pixels, displayed as 16:9

    target       size       pixel  compromise  distortion  devices
    2160p,1080p  1920x1080  1:1    exact       none        web
    2160p,1080p  1792x1008  1:1    exact       none        web,tv
    1280x720     1280x720   1:1    exact       none        web,tv,phone

    2160p,1080p doesn't serve phone: its limits allow no size near this target

    """)
}

test "prints the bars, and the distortion that rounding leaves" {
  arguments = "1920x1080 -t 864x480 -d web -d tv:mod=16 --slack 0 --allow pad"
  expect_ladder(arguments, """
    Source: 1920x1080 with 1:1 pixels, displayed as 16:9

    target   size     pixel  compromise                    distortion  devices
    864x480  853x480  1:1    rounding                      0.040%      web
    864x480  848x480  1:1    pad 1 top, 2 bottom (0.625%)  none        web,tv

    """)
}

test "prints a crop that keeps clear of the protected area" {
  arguments = "1920x1080 --protect 1900x1080+0+0 -t 1080p -d tv:mod=16"
  expect_ladder(arguments, """
    Source: 1920x1080 with 1:1 pixels, displayed as 16:9

    target  size       pixel  compromise                     distortion  devices
    1080p   1904x1072  1:1    crop 0 left, 2 right (0.105%)  0.011%      tv

    """)
}

test "prints a new pixel shape for the devices that take one" {
  arguments = "1920x1080 -t 1080p -d box:mod=16,pixels=any -d tv:mod=16"
  expect_ladder(arguments, """
    Source: 1920x1080 with 1:1 pixels, displayed as 16:9

    target  size       pixel      compromise                      distortion  devices
    1080p   1904x1072  1072:1071  pixels wider than 1:1 (0.094%)  none        box
    1080p   1904x1072  1:1        pad 0 top, 1 bottom (0.094%)    none        box,tv

    """)
}

test "prints a narrower pixel beside the kind that it replaces" {
  box = "-d box:mod=16,pixels=any"
  expect run("2048x858 -t 1280x720 {box}").stdout.ends_with(
    "\n1280x720  1264x528  1024:1027  pixels narrower than 1:1 (0.293%)  none        box\n"
  )
  expect run("720x486 --pixel 10:11 -t 480p {box}").stdout.ends_with(
    "\n480p    688x464  11600:12771  pixels narrower than 10:11 (0.087%)  none        box\n"
  )
}

test "a 720p device gets a wide film at 720p" {
  arguments = "2048x858 -t 720p -d p:max=1280x720"
  expect_ladder(arguments, """
    Source: 2048x858 with 1:1 pixels, displayed as 1024:429

    target  size      pixel  compromise  distortion  devices
    720p    1246x522  1:1    rounding    0.002%      p

    """)
}

test "a shorter device, or one in a box of a given width, isn't sought at its own width" {
  arguments = "1920x1080 -t 720p -t 854x480 -t 480p -d old:max=720x480"
  expect_incomplete_ladder(arguments, """
    Source: 1920x1080 with 1:1 pixels, displayed as 16:9

    target        size     pixel  compromise  distortion  devices
    720p,854x480  none
    480p          720x405  1:1    exact       none        old

    720p,854x480 doesn't serve old: its limits allow no size near this target

    """)
}

test "a size that's reached from both kinds of pixel has one row" {
  arguments = "704x576 --pixel 12:11 -t 144p --slack 10 --filters"
    + " -d box:mod=32,pixels=any -d phone:mod=32x16,pixels=any,max=176x144"
  expect_ladder(arguments, """
    Source: 704x576 with 12:11 pixels, displayed as 4:3

    target  size     pixel  compromise                           distortion  devices    filter
    144p    160x128  16:15  pixels narrower than 12:11 (2.223%)  none        box,phone  scale=160:128,setsar=16/15

    """)
}

test "devices that take different pixels get one row for the same size" {
  arguments = "720x480 --pixel 32:27 -t 544x576 -d a:mod=64,pixels=any -d b:mod=64,pixels=16"
  expect_ladder(arguments, """
    Source: 720x480 with 32:27 pixels, displayed as 16:9

    target   size     pixel  compromise                           distortion  devices
    544x576  512x320  10:9   pixels narrower than 32:27 (6.250%)  none        a,b

    """)
}

test "a new pixel is described against the source's, even if the device can't take that" {
  arguments = "720x480 --pixel 32:27 -t 544x576 -d b:mod=64,pixels=16"
  expect_ladder(arguments, """
    Source: 720x480 with 32:27 pixels, displayed as 16:9

    target   size     pixel  compromise                           distortion  devices
    544x576  512x320  10:9   pixels narrower than 32:27 (6.250%)  none        b

    """)
}

test "targets that reach one size from different kinds of pixel share its row" {
  arguments = "2880x2160 --pixel 2:1 -t 2160p -t 1080p --filters"
    + " -d disc:mod=1920x1080,max=1920x1080,pixels=any"
  expect_ladder(arguments, """
    Source: 2880x2160 with 2:1 pixels, displayed as 8:3

    target       size       pixel  compromise                          distortion  devices  filter
    2160p,1080p  1920x1080  3:2    pixels narrower than 2:1 (25.000%)  none        disc     scale=1920:1080,setsar=3/2

    """)
}

test "targets share rows if only the order of their sizes differs" {
  arguments = "1920x1080 -t 854x384 -t 854x432"
    + " -d a:mod=64x32,pixels=any,max=720x480 -d b:mod=64 -d c:mod=64,pixels=any"
  expect_ladder(arguments, """
    Source: 1920x1080 with 1:1 pixels, displayed as 16:9

    target           size     pixel  compromise                         distortion  devices
    854x384,854x432  704x384  32:33  pixels narrower than 1:1 (3.031%)  none        a,c
    854x384,854x432  704x384  1:1    pad 10 left, 11 right (2.983%)     0.049%      a,b,c

    """)
}

test "--help gives --chroma, --filters and --cut-from" {
  help = run("--help").stdout
  expect help.contains("--chroma") and help.contains("--filters") and help.contains("--cut-from")
}

const readme: Str = embed "../README.md"

test "the example in README.md prints what it shows" {
  (_, some(rest)) = readme.cut_text("$ out/ladder ") else panic("README.md has an example")
  (example, _) = rest.replace("\\\n", "").replace("\n    ", "\n").cut_text("\n## ")
  (arguments, some(output)) = example.cut('\n') else panic("the example has its output")
  expect_ladder(arguments, output)
}

test "exits with 1 if a target has no size" {
  arguments = "720x480 --pixel 32:27 -t 480p -t 8p -d dvd:mod=16,pixels=any"
  expect_incomplete_ladder(arguments, """
    Source: 720x480 with 32:27 pixels, displayed as 16:9

    target  size     pixel  compromise  distortion  devices
    480p    720x480  32:27  exact       none        dvd
    8p      none

    8p doesn't serve dvd: its limits allow no size near this target

    """)
}

test "--allow none leaves a target with no size if no frame is exact" {
  arguments = "1920x1080 -t 1080p -t 720p -d tv:mod=16 --allow none"
  expect_incomplete_ladder(arguments, """
    Source: 1920x1080 with 1:1 pixels, displayed as 16:9

    target  size      pixel  compromise  distortion  devices
    1080p   none
    720p    1280x720  1:1    exact       none        tv

    1080p doesn't serve tv: no size near this target fits with the compromises allowed

    """)
}

test "--allow's order chooses between bars, a crop and a new pixel shape" {
  arguments = "1920x1080 --protect 1900x1060 -t 1080p"
    + " -d tv:mod=16,pixels=any --allow pad,crop,pixel --filters"
  expect_ladder(arguments, """
    Source: 1920x1080 with 1:1 pixels, displayed as 16:9

    target  size       pixel  compromise                    distortion  devices  filter
    1080p   1904x1072  1:1    pad 0 top, 1 bottom (0.094%)  none        tv       scale=1904:1071,pad=1904:1072:0:0,setsar=1/1

    """)
}

test "a target above the source shares the rows of one at the source's height" {
  arguments = "720x480 --pixel 32:27 -t 1080p -t 480p -t 360p -d dvd:pixels=any -d web:mod=2"
  expect_ladder(arguments, """
    Source: 720x480 with 32:27 pixels, displayed as 16:9

    target      size     pixel  compromise  distortion  devices
    1080p,480p  720x480  32:27  exact       none        dvd
    1080p,480p  704x396  1:1    exact       none        dvd,web
    360p        640x360  1:1    exact       none        dvd,web

    """)
}

test "65535x720 is a target of any width, and targets with different reasons don't share rows" {
  arguments = "2048x858 -t 720p -t 65535x720 -t 65534x720 -t 721p -d p:max=1280x720 --allow none"
  expect_incomplete_ladder(arguments, """
    Source: 2048x858 with 1:1 pixels, displayed as 1024:429

    target          size  pixel  compromise  distortion  devices
    720p,65535x720  none
    65534x720,721p  none

    720p,65535x720 doesn't serve p: no size near this target fits with the compromises allowed
    65534x720,721p doesn't serve p: its limits allow no size near this target

    """)
}

fn is_refused(arguments: Str, message: Str) -> Bool {
  result = run(arguments)
  result.exit_code == 2 and result.stdout == "" and result.stderr.contains(message)
}

test "exits with 2 for a mistake on the command line" {
  expect is_refused("1920 -t 720p -d tv", `source "1920": expected WIDTHxHEIGHT`)
  expect is_refused("1920x1080 -d tv", "--target")
  expect is_refused("1920x1080 -t 720p", "--device")
  expect is_refused("1920x1080 -t 720p -d tv:mod=0", `--device "tv:mod=0": mod is a number`)
  expect is_refused("1920x1080 -t 720p -d tv --slack 101", "--slack")
  expect is_refused("1920x1080 -t 720p -d tv --pixel 1:1 --pixel 4:3", "given twice")
  expect is_refused("1920x1080 --protect 1900x1000+21+0 -t 720p -d tv", "protect")
  expect is_refused("1920x1080 -t 720p -d tv --chroma 411", `--chroma "411": expected 420`)
  expect is_refused("1920x1080 -t 720p -d tv --cut-from middle", "cut-from")
  expect is_refused("1920x1080 -t 720p -d tv --cut-from top --cut-from left", "given twice")
  expect is_refused("1920x1080 -t 720p -d tv --cut-from top --cut-from top", "given twice")
  expect run("--help").stdout.contains("usage")
}

test "a reader that goes away ends the tool with 141" {
  with_tool(() => {
    process = start_command("1920x1080 -t 720p -d tv")
    process.close_output()
    expect process.wait_for_exit(1m) == 141
  })
}
