// These tests run the real main on a simulated machine.
import server/scenarios { start_command }
import ./commands/tool { expect_incomplete_ladder, expect_ladder, run, with_tool }

with scenarios

test "prints each size with the devices that it serves" {
  arguments = "1920x1080 -t 2160p -t 1080p -t 1280x720"
    + " -d web:mod=2 -d tv:mod=16 -d phone:max=1280x720 --slack 10"
  expect_ladder(arguments, """
    Source: 1920x1080 with 1:1 pixels, displayed as 16:9

    target       size       pixel  compromise  distortion  devices
    2160p,1080p  1920x1080  1:1    exact       none        web
    2160p,1080p  1792x1008  1:1    exact       none        web,tv
    1280x720     1280x720   1:1    exact       none        web,tv,phone

    2160p,1080p doesn't serve phone: its limits allow no size near this target

    """)
}

test "prints the bars, and the distortion that rounding leaves" {
  arguments = "1920x1080 -t 864x480 -d web -d tv:mod=16 --slack 0 --allow pad"
  expect_ladder(arguments, """
    Source: 1920x1080 with 1:1 pixels, displayed as 16:9

    target   size     pixel  compromise                    distortion  devices
    864x480  853x480  1:1    rounding                      0.040%      web
    864x480  848x480  1:1    pad 1 top, 2 bottom (0.625%)  none        web,tv

    """)
}

test "prints a crop that keeps clear of the protected area" {
  arguments = "1920x1080 --protect 1900x1080+0+0 -t 1080p -d tv:mod=16"
  expect_ladder(arguments, """
    Source: 1920x1080 with 1:1 pixels, displayed as 16:9

    target  size       pixel  compromise                     distortion  devices
    1080p   1904x1072  1:1    crop 0 left, 2 right (0.105%)  0.011%      tv

    """)
}

test "prints a new pixel shape for the devices that take one" {
  arguments = "1920x1080 -t 1080p -d box:mod=16,pixels=any -d tv:mod=16"
  expect_ladder(arguments, """
    Source: 1920x1080 with 1:1 pixels, displayed as 16:9

    target  size       pixel      compromise                      distortion  devices
    1080p   1904x1072  1072:1071  pixels wider than 1:1 (0.094%)  none        box
    1080p   1904x1072  1:1        pad 0 top, 1 bottom (0.094%)    none        box,tv

    """)
}

test "prints a narrower pixel beside the kind that it replaces" {
  box = "-d box:mod=16,pixels=any"
  expect run("2048x858 -t 1280x720 {box}").stdout.ends_with(
    "\n1280x720  1264x528  1024:1027  pixels narrower than 1:1 (0.293%)  none        box\n"
  )
  expect run("720x486 --pixel 10:11 -t 480p {box}").stdout.ends_with(
    "\n480p    688x464  11600:12771  pixels narrower than 10:11 (0.087%)  none        box\n"
  )
}

test "--chroma 420 leaves no odd bar" {
  arguments = "1920x1080 -t 1080p -t 720p -t 480p -t 360p -d tv:mod=16 --chroma 420"
  expect_ladder(arguments, """
    Source: 1920x1080 with 1:1 pixels, displayed as 16:9

    target  size       pixel  compromise                    distortion  devices
    1080p   1904x1072  1:1    rounding                      0.094%      tv
    720p    1280x720   1:1    exact                         none        tv
    480p    848x480    1:1    pad 0 top, 2 bottom (0.417%)  0.210%      tv
    360p    624x352    1:1    rounding                      0.285%      tv

    """)
}

test "--chroma 444 is the default" {
  arguments = "1920x1080 -t 1080p -t 360p -d tv:mod=16 -d web"
  expect run("{arguments} --chroma 444") == run(arguments)
}

test "--filters adds a column, and keeps a fine pixel shape from being rounded" {
  arguments = "2048x858 -t 1280x720 -t 640x360 -d box:mod=16,pixels=any --filters"
  expect_ladder(arguments, """
    Source: 2048x858 with 1:1 pixels, displayed as 1024:429

    target    size      pixel      compromise                         distortion  devices  filter
    1280x720  1264x528  1024:1027  pixels narrower than 1:1 (0.293%)  none        box      scale=1264:528,setsar=1024/1027:max=65535
    640x360   608x256   8192:8151  pixels wider than 1:1 (0.501%)     none        box      scale=608:256,setsar=8192/8151:max=65535

    """)
}

test "--chroma 422 keeps bars even only across" {
  arguments = "4096x1716 -t 3840x2160 -t 640x360 -d tv:mod=16x8 --chroma 422 --filters"
  expect_ladder(arguments, """
    Source: 4096x1716 with 1:1 pixels, displayed as 1024:429

    target     size       pixel  compromise                    distortion  devices  filter
    3840x2160  3744x1568  1:1    pad 0 left, 2 right (0.054%)  0.020%      tv       scale=3742:1568,pad=3744:1568:0:0,setsar=1/1
    640x360    608x256    1:1    pad 0 top, 1 bottom (0.391%)  0.111%      tv       scale=608:255,pad=608:256:0:0,setsar=1/1

    """)
}

test "a crop moves aside by whole steps, and its filter follows" {
  arguments = "1998x1080 --protect 1998x1060+0+3 -t 1080p -t 360p"
    + " -d web -d tv:mod=16 --chroma 420 --filters"
  expect_ladder(arguments, """
    Source: 1998x1080 with 1:1 pixels, displayed as 37:20

    target  size       pixel  compromise                     distortion  devices  filter
    1080p   1998x1080  1:1    exact                          none        web      setsar=1/1
    1080p   1984x1072  1:1    rounding                       0.041%      web,tv   scale=1984:1072,setsar=1/1
    360p    666x360    1:1    exact                          none        web      scale=666:360,setsar=1/1
    360p    656x352    1:1    crop 2 top, 6 bottom (0.741%)  0.010%      web,tv   crop=1998:1072:0:2,scale=656:352,setsar=1/1

    """)
}

test "a frame is padded if no crop of whole steps clears the protected area" {
  arguments = "1998x1080 --protect 1998x1072+0+3 -t 360p -d tv:mod=16 --chroma 420 --filters"
  expect_ladder(arguments, """
    Source: 1998x1080 with 1:1 pixels, displayed as 37:20

    target  size     pixel  compromise                    distortion  devices  filter
    360p    656x352  1:1    pad 2 left, 2 right (0.610%)  0.123%      tv       scale=652:352,pad=656:352:2:0,setsar=1/1

    """)
}

test "a source with an odd height isn't enlarged to make its bars even" {
  arguments = "1920x817 -t 1920x1080 -d disc:mod=1920x1080 -d web --chroma 420 --filters"
  expect_ladder(arguments, """
    Source: 1920x817 with 1:1 pixels, displayed as 1920:817

    target     size       pixel  compromise                         distortion  devices   filter
    1920x1080  1920x1080  1:1    pad 132 top, 132 bottom (24.445%)  0.123%      disc,web  scale=1920:816,pad=1920:1080:0:132,setsar=1/1
    1920x1080  1880x800   1:1    rounding                           0.003%      web       scale=1880:800,setsar=1/1

    """)
}

test "a shared size is whole steps, and a row with no size has no filter" {
  arguments = "2048x858 -t 1920x1080 -t 1280x720 -t 640x360"
    + " -d a:mod=5,max=1280x720 -d b:mod=3,max=1280x720 --share --chroma 420 --filters"
  expect_incomplete_ladder(arguments, """
    Source: 2048x858 with 1:1 pixels, displayed as 1024:429

    target     size      pixel  compromise                    distortion  devices  filter
    1920x1080  none
    1280x720   1230x510  1:1    pad 6 left, 6 right (0.976%)  0.054%      a,b      scale=1218:510,pad=1230:510:6:0,setsar=1/1
    640x360    630x270   1:1    pad 2 top, 4 bottom (2.223%)  0.025%      a,b      scale=630:264,pad=630:270:0:2,setsar=1/1

    1920x1080 doesn't serve a: its limits allow no size near this target
    1920x1080 doesn't serve b: its limits allow no size near this target

    """)
}

test "a crop that keeps an odd side tells the encoder not to round it" {
  arguments = "1920x817 --protect 1860x780 -t 480p -t 360p -d tv:mod=16 --chroma 420 --filters"
  expect_ladder(arguments, """
    Source: 1920x817 with 1:1 pixels, displayed as 1920:817

    target  size      pixel  compromise                     distortion  devices  filter
    480p    1088x464  1:1    crop 2 left, 2 right (0.209%)  0.015%      tv       crop=1916:817:2:0:exact=1,scale=1088:464,setsar=1/1
    360p    832x352   1:1    crop 2 top, 2 bottom (0.490%)  0.086%      tv       crop=1920:813:0:2:exact=1,scale=832:352,setsar=1/1

    """)
}

test "--cut-from bottom takes the whole cut there, and leaves the other pair alone" {
  arguments = "1998x1080 --protect 1900x1000 -t 1920x1080 -t 1280x720 -t 360p"
    + " -d web:mod=2 -d tv:mod=16 --cut-from bottom"
  expect_ladder(arguments, """
    Source: 1998x1080 with 1:1 pixels, displayed as 37:20

    target     size       pixel  compromise                     distortion  devices
    1920x1080  1920x1040  1:1    crop 2 left, 2 right (0.201%)  0.008%      web,tv
    1920x1080  1850x1000  1:1    exact                          none        web
    1280x720   1258x680   1:1    exact                          none        web
    1280x720   1248x672   1:1    crop 0 top, 4 bottom (0.371%)  0.015%      web,tv
    360p       666x360    1:1    exact                          none        web
    360p       656x352    1:1    crop 0 top, 8 bottom (0.741%)  0.010%      web,tv

    """)
}

test "--cut-from top moves the filter's crop too" {
  arguments = "720x486 --pixel 10:11 --protect 660x440 -t 480p -t 360p"
    + " -d tv:mod=16 --chroma 420 --filters --cut-from top"
  expect_ladder(arguments, """
    Source: 720x486 with 10:11 pixels, displayed as 400:297

    target  size     pixel  compromise                     distortion  devices  filter
    480p    624x464  1:1    rounding                       0.147%      tv       scale=624:464,setsar=1/1
    360p    480x352  1:1    crop 6 top, 0 bottom (1.235%)  none        tv       crop=720:480:0:6,scale=480:352,setsar=1/1

    """)
}

test "--cut-from left places a shared size's cut" {
  arguments = "2048x858 --protect 1900x800 -t 1280x720 -t 854x480 -t 640x360"
    + " -d web:mod=2 -d phone:mod=16 --share --chroma 420 --filters --cut-from left"
  expect_ladder(arguments, """
    Source: 2048x858 with 1:1 pixels, displayed as 1024:429

    target    size      pixel  compromise                      distortion  devices    filter
    1280x720  1264x528  1:1    crop 0 top, 2 bottom (0.234%)   0.060%      web,phone  crop=2048:856:0:0,scale=1264:528,setsar=1/1
    854x480   848x352   1:1    crop 4 top, 4 bottom (0.933%)   0.014%      web,phone  crop=2048:850:0:4,scale=848:352,setsar=1/1
    640x360   608x256   1:1    crop 10 left, 0 right (0.489%)  0.013%      web,phone  crop=2038:858:10:0,scale=608:256,setsar=1/1

    """)
}

test "--cut-from right leaves the left edge whole" {
  arguments = "1998x1080 --protect 1900x1000 -t 1920x1080 -t 360p"
    + " -d tv:mod=16 --filters --cut-from right"
  expect_ladder(arguments, """
    Source: 1998x1080 with 1:1 pixels, displayed as 37:20

    target     size       pixel  compromise                     distortion  devices  filter
    1920x1080  1920x1040  1:1    crop 0 left, 4 right (0.201%)  0.008%      tv       crop=1994:1080:0:0,scale=1920:1040,setsar=1/1
    360p       656x352    1:1    crop 4 top, 4 bottom (0.741%)  0.010%      tv       crop=1998:1072:0:4,scale=656:352,setsar=1/1

    """)
}

test "--cut-from doesn't move bars" {
  arguments = "1998x1080 --protect 1900x1000 -t 1920x1080"
    + " -d disc:mod=1920x1080 --allow pad --filters --cut-from bottom"
  expect_ladder(arguments, """
    Source: 1998x1080 with 1:1 pixels, displayed as 37:20

    target     size       pixel  compromise                      distortion  devices  filter
    1920x1080  1920x1080  1:1    pad 21 top, 21 bottom (3.889%)  0.016%      disc     scale=1920:1038,pad=1920:1080:0:21,setsar=1/1

    """)
}

test "with --chroma 422, a cut from the top may be odd, and an odd height isn't marked" {
  arguments = "1920x817 --protect 1860x780 -t 480p -t 360p"
    + " -d tv:mod=16 --chroma 422 --filters --cut-from top"
  expect_ladder(arguments, """
    Source: 1920x817 with 1:1 pixels, displayed as 1920:817

    target  size      pixel  compromise                     distortion  devices  filter
    480p    1088x464  1:1    crop 2 left, 2 right (0.209%)  0.015%      tv       crop=1916:817:2:0,scale=1088:464,setsar=1/1
    360p    832x352   1:1    crop 5 top, 0 bottom (0.612%)  0.038%      tv       crop=1920:812:0:5,scale=832:352,setsar=1/1

    """)
}

test "--cut-from stops at the protected area, and the size stays the same" {
  arguments = "1998x1080 --protect 1998x1060+0+15 -t 360p -d tv:mod=16 --filters --cut-from bottom"
  expect_ladder(arguments, """
    Source: 1998x1080 with 1:1 pixels, displayed as 37:20

    target  size     pixel  compromise                     distortion  devices  filter
    360p    656x352  1:1    crop 3 top, 5 bottom (0.741%)  0.010%      tv       crop=1998:1072:0:3,scale=656:352,setsar=1/1

    """)
}

test "a 720p device gets a wide film at 720p" {
  arguments = "2048x858 -t 720p -d p:max=1280x720"
  expect_ladder(arguments, """
    Source: 2048x858 with 1:1 pixels, displayed as 1024:429

    target  size      pixel  compromise  distortion  devices
    720p    1246x522  1:1    rounding    0.002%      p

    """)
}

test "a shorter device, or one in a box of a given width, isn't sought at its own width" {
  arguments = "1920x1080 -t 720p -t 854x480 -t 480p -d old:max=720x480"
  expect_incomplete_ladder(arguments, """
    Source: 1920x1080 with 1:1 pixels, displayed as 16:9

    target        size     pixel  compromise  distortion  devices
    720p,854x480  none
    480p          720x405  1:1    exact       none        old

    720p,854x480 doesn't serve old: its limits allow no size near this target

    """)
}

test "devices share a size at 720p by the max that they have in common" {
  arguments = "2048x858 --protect 2000x840 -t 1080p -t 720p"
    + " -d web:mod=2 -d phone:mod=16,max=1280x720 --share --chroma 420 --filters"
  expect_ladder(arguments, """
    Source: 2048x858 with 1:1 pixels, displayed as 1024:429

    target  size      pixel  compromise                     distortion  devices    filter
    1080p   2048x858  1:1    exact                          none        web        setsar=1/1
    720p    1264x528  1:1    crop 0 top, 2 bottom (0.234%)  0.060%      web,phone  crop=2048:856:0:0,scale=1264:528,setsar=1/1

    1080p doesn't serve phone: its limits allow no size near this target

    """)
}

test "--share keeps a device's only size" {
  arguments = "1920x1080 -t 1920x480 -d dvd:mod=720x480 -d tv:mod=32 -d old:max=720x480 --share"
  expect_ladder(arguments, """
    Source: 1920x1080 with 1:1 pixels, displayed as 16:9

    target    size      pixel  compromise                         distortion  devices
    1920x480  1440x480  1:1    pad 293 left, 294 right (40.764%)  0.040%      dvd,tv
    1920x480  720x480   1:1    pad 37 top, 38 bottom (15.625%)    none        dvd,old

    """)
}

test "a size that's reached from both kinds of pixel has one row" {
  arguments = "704x576 --pixel 12:11 -t 144p --slack 10 --filters"
    + " -d box:mod=32,pixels=any -d phone:mod=32x16,pixels=any,max=176x144"
  expect_ladder(arguments, """
    Source: 704x576 with 12:11 pixels, displayed as 4:3

    target  size     pixel  compromise                           distortion  devices    filter
    144p    160x128  16:15  pixels narrower than 12:11 (2.223%)  none        box,phone  scale=160:128,setsar=16/15

    """)
}

test "devices that take different pixels get one row for the same size" {
  arguments = "720x480 --pixel 32:27 -t 544x576 -d a:mod=64,pixels=any -d b:mod=64,pixels=16"
  expect_ladder(arguments, """
    Source: 720x480 with 32:27 pixels, displayed as 16:9

    target   size     pixel  compromise                           distortion  devices
    544x576  512x320  10:9   pixels narrower than 32:27 (6.250%)  none        a,b

    """)
}

test "a new pixel is described against the source's, even if the device can't take that" {
  arguments = "720x480 --pixel 32:27 -t 544x576 -d b:mod=64,pixels=16"
  expect_ladder(arguments, """
    Source: 720x480 with 32:27 pixels, displayed as 16:9

    target   size     pixel  compromise                           distortion  devices
    544x576  512x320  10:9   pixels narrower than 32:27 (6.250%)  none        b

    """)
}

test "targets that reach one size from different kinds of pixel share its row" {
  arguments = "2880x2160 --pixel 2:1 -t 2160p -t 1080p --filters"
    + " -d disc:mod=1920x1080,max=1920x1080,pixels=any"
  expect_ladder(arguments, """
    Source: 2880x2160 with 2:1 pixels, displayed as 8:3

    target       size       pixel  compromise                          distortion  devices  filter
    2160p,1080p  1920x1080  3:2    pixels narrower than 2:1 (25.000%)  none        disc     scale=1920:1080,setsar=3/2

    """)
}

test "targets share rows if only the order of their sizes differs" {
  arguments = "1920x1080 -t 854x384 -t 854x432"
    + " -d a:mod=64x32,pixels=any,max=720x480 -d b:mod=64 -d c:mod=64,pixels=any"
  expect_ladder(arguments, """
    Source: 1920x1080 with 1:1 pixels, displayed as 16:9

    target           size     pixel  compromise                         distortion  devices
    854x384,854x432  704x384  32:33  pixels narrower than 1:1 (3.031%)  none        a,c
    854x384,854x432  704x384  1:1    pad 10 left, 11 right (2.983%)     0.049%      a,b,c

    """)
}

test "--share prints no size that nobody needs" {
  arguments = "1920x1080 -t 640x360 --allow pixel --share"
    + " -d a:mod=4,pixels=16 -d b:mod=32x16,pixels=255 -d c:mod=64,pixels=any"
  expect_ladder(arguments, """
    Source: 1920x1080 with 1:1 pixels, displayed as 16:9

    target   size     pixel  compromise                          distortion  devices
    640x360  640x320  8:9    pixels narrower than 1:1 (11.112%)  none        a,b,c

    """)
}

test "--help gives --chroma, --filters and --cut-from" {
  help = run("--help").stdout
  expect help.contains("--chroma") and help.contains("--filters") and help.contains("--cut-from")
}

const readme: Str = embed "../README.md"

test "the example in README.md prints what it shows" {
  (_, some(rest)) = readme.cut_text("$ out/ladder ") else panic("README.md has an example")
  (example, _) = rest.replace("\\\n", "").replace("\n    ", "\n").cut_text("\n## ")
  (arguments, some(output)) = example.cut('\n') else panic("the example has its output")
  expect_ladder(arguments, output)
}

test "--share leaves one size for both devices" {
  result = run("1920x1080 -t 1080p -d web:mod=2 -d tv:mod=16 --slack 10 --share")
  expect result.stdout.ends_with(
    "devices\n1080p   1792x1008  1:1    exact       none        web,tv\n"
  )
}

test "--share makes the compromise that the devices need together" {
  expect run("1998x1080 -t 1920x1080 -d a:mod=16 -d b:mod=6 --share").stdout.ends_with(
    "devices\n1920x1080  1872x1008  1:1    pad 3 left, 4 right (0.374%)  0.011%      a,b\n"
  )

  devices = "-d a:mod=16,pixels=any -d b:mod=16,pixels=1000"
  expect run("1920x1080 -t 1080p {devices} --share").stdout.ends_with(
    "devices\n1080p   1904x1072  1000:999  pixels wider than 1:1 (0.100%)  0.007%      a,b\n"
  )
}

test "exits with 1 if a target has no size" {
  arguments = "720x480 --pixel 32:27 -t 480p -t 8p -d dvd:mod=16,pixels=any"
  expect_incomplete_ladder(arguments, """
    Source: 720x480 with 32:27 pixels, displayed as 16:9

    target  size     pixel  compromise  distortion  devices
    480p    720x480  32:27  exact       none        dvd
    8p      none

    8p doesn't serve dvd: its limits allow no size near this target

    """)
}

test "--allow none leaves a target with no size if no frame is exact" {
  arguments = "1920x1080 -t 1080p -t 720p -d tv:mod=16 --allow none"
  expect_incomplete_ladder(arguments, """
    Source: 1920x1080 with 1:1 pixels, displayed as 16:9

    target  size      pixel  compromise  distortion  devices
    1080p   none
    720p    1280x720  1:1    exact       none        tv

    1080p doesn't serve tv: no size near this target fits with the compromises allowed

    """)
}

test "--allow's order chooses between bars, a crop and a new pixel shape" {
  arguments = "1920x1080 --protect 1900x1060 -t 1080p"
    + " -d tv:mod=16,pixels=any --allow pad,crop,pixel --filters"
  expect_ladder(arguments, """
    Source: 1920x1080 with 1:1 pixels, displayed as 16:9

    target  size       pixel  compromise                    distortion  devices  filter
    1080p   1904x1072  1:1    pad 0 top, 1 bottom (0.094%)  none        tv       scale=1904:1071,pad=1904:1072:0:0,setsar=1/1

    """)
}

test "a target above the source shares the rows of one at the source's height" {
  arguments = "720x480 --pixel 32:27 -t 1080p -t 480p -t 360p -d dvd:pixels=any -d web:mod=2"
  expect_ladder(arguments, """
    Source: 720x480 with 32:27 pixels, displayed as 16:9

    target      size     pixel  compromise  distortion  devices
    1080p,480p  720x480  32:27  exact       none        dvd
    1080p,480p  704x396  1:1    exact       none        dvd,web
    360p        640x360  1:1    exact       none        dvd,web

    """)
}

test "65535x720 is a target of any width, and targets with different reasons don't share rows" {
  arguments = "2048x858 -t 720p -t 65535x720 -t 65534x720 -t 721p -d p:max=1280x720 --allow none"
  expect_incomplete_ladder(arguments, """
    Source: 2048x858 with 1:1 pixels, displayed as 1024:429

    target          size  pixel  compromise  distortion  devices
    720p,65535x720  none
    65534x720,721p  none

    720p,65535x720 doesn't serve p: no size near this target fits with the compromises allowed
    65534x720,721p doesn't serve p: its limits allow no size near this target

    """)
}

test "with --share, a device that can't join a group starts another" {
  arguments = "1920x1080 -t 1080p"
    + " -d tv:mod=16 -d odd:mod=1x135 -d web:mod=2 --slack 10 --allow none --share"
  expect_ladder(arguments, """
    Source: 1920x1080 with 1:1 pixels, displayed as 16:9

    target  size       pixel  compromise  distortion  devices
    1080p   1920x1080  1:1    exact       none        odd,web
    1080p   1792x1008  1:1    exact       none        tv,web

    """)
}

fn is_refused(arguments: Str, message: Str) -> Bool {
  result = run(arguments)
  result.exit_code == 2 and result.stdout == "" and result.stderr.contains(message)
}

test "exits with 2 for a mistake on the command line" {
  expect is_refused("1920 -t 720p -d tv", `source "1920": expected WIDTHxHEIGHT`)
  expect is_refused("1920x1080 -d tv", "--target")
  expect is_refused("1920x1080 -t 720p", "--device")
  expect is_refused("1920x1080 -t 720p -d tv:mod=0", `--device "tv:mod=0": mod is a number`)
  expect is_refused("1920x1080 -t 720p -d tv --slack 101", "--slack")
  expect is_refused("1920x1080 -t 720p -d tv --pixel 1:1 --pixel 4:3", "given twice")
  expect is_refused("1920x1080 --protect 1900x1000+21+0 -t 720p -d tv", "protect")
  expect is_refused("1920x1080 -t 720p -d tv --chroma 411", `--chroma "411": expected 420`)
  expect is_refused("1920x1080 -t 720p -d tv --cut-from middle", "cut-from")
  expect is_refused("1920x1080 -t 720p -d tv --cut-from top --cut-from left", "given twice")
  expect is_refused("1920x1080 -t 720p -d tv --cut-from top --cut-from top", "given twice")
  expect run("--help").stdout.contains("usage")
}

test "a reader that goes away ends the tool with 141" {
  with_tool(() => {
    process = start_command("1920x1080 -t 720p -d tv")
    process.close_output()
    expect process.wait_for_exit(1m) == 141
  })
}
