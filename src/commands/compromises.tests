// How each compromise is printed, and how --allow chooses among them.
import server/scenarios
import ./tool { expect_incomplete_ladder, expect_ladder, run }

with scenarios

test "prints the bars, and the distortion that rounding leaves" {
  arguments = "1920x1080 -t 864x480 -d web -d tv:mod=16 --slack 0 --allow pad"
  expect_ladder(arguments, """
    Source: 1920x1080 with 1:1 pixels, displayed as 16:9

    target   size     pixel  compromise                    distortion  devices
    864x480  853x480  1:1    rounding                      0.040%      web
    864x480  848x480  1:1    pad 1 top, 2 bottom (0.625%)  none        web,tv

    """)
}

test "prints a crop that keeps clear of the protected area" {
  arguments = "1920x1080 --protect 1900x1080+0+0 -t 1080p -d tv:mod=16"
  expect_ladder(arguments, """
    Source: 1920x1080 with 1:1 pixels, displayed as 16:9

    target  size       pixel  compromise                     distortion  devices
    1080p   1904x1072  1:1    crop 0 left, 2 right (0.105%)  0.011%      tv

    """)
}

test "crops are centered, and a device that can have an exact size gets one" {
  arguments = "1998x1080 --protect 1960x1060 -t 1920x1080 -t 1280x720 -t 360p"
    + " -d web:mod=2 -d tv:mod=16 -d phone:mod=16,max=1280x720"
  expect_ladder(arguments, """
    Source: 1998x1080 with 1:1 pixels, displayed as 37:20

    target     size       pixel  compromise                     distortion  devices
    1920x1080  1920x1040  1:1    crop 2 left, 2 right (0.201%)  0.008%      web,tv
    1920x1080  1850x1000  1:1    exact                          none        web
    1280x720   1258x680   1:1    exact                          none        web
    1280x720   1248x672   1:1    crop 2 top, 2 bottom (0.371%)  0.015%      web,tv,phone
    360p       666x360    1:1    exact                          none        web
    360p       656x352    1:1    crop 4 top, 4 bottom (0.741%)  0.010%      web,tv,phone

    1920x1080 doesn't serve phone: its limits allow no size near this target

    """)
}

test "prints a new pixel shape for the devices that take one" {
  arguments = "1920x1080 -t 1080p -d box:mod=16,pixels=any -d tv:mod=16"
  expect_ladder(arguments, """
    Source: 1920x1080 with 1:1 pixels, displayed as 16:9

    target  size       pixel      compromise                      distortion  devices
    1080p   1904x1072  1072:1071  pixels wider than 1:1 (0.094%)  none        box
    1080p   1904x1072  1:1        pad 0 top, 1 bottom (0.094%)    none        box,tv

    """)
}

test "prints a narrower pixel beside the kind that it replaces" {
  box = "-d box:mod=16,pixels=any"
  expect run("2048x858 -t 1280x720 {box}").stdout.ends_with(
    "\n1280x720  1264x528  1024:1027  pixels narrower than 1:1 (0.293%)  none        box\n"
  )
  expect run("720x486 --pixel 10:11 -t 480p {box}").stdout.ends_with(
    "\n480p    688x464  11600:12771  pixels narrower than 10:11 (0.087%)  none        box\n"
  )
}

test "a new pixel is described against the source's, even if the device can't take that" {
  arguments = "720x480 --pixel 32:27 -t 544x576 -d b:mod=64,pixels=16"
  expect_ladder(arguments, """
    Source: 720x480 with 32:27 pixels, displayed as 16:9

    target   size     pixel  compromise                           distortion  devices
    544x576  512x320  10:9   pixels narrower than 32:27 (6.250%)  none        b

    """)
}

test "--allow's order chooses between bars, a crop and a new pixel shape" {
  arguments = "1920x1080 --protect 1900x1060 -t 1080p"
    + " -d tv:mod=16,pixels=any --allow pad,crop,pixel --filters"
  expect_ladder(arguments, """
    Source: 1920x1080 with 1:1 pixels, displayed as 16:9

    target  size       pixel  compromise                    distortion  devices  filter
    1080p   1904x1072  1:1    pad 0 top, 1 bottom (0.094%)  none        tv       scale=1904:1071,pad=1904:1072:0:0,setsar=1/1

    """)
}

test "--allow none leaves a target with no size if no frame is exact" {
  arguments = "1920x1080 -t 1080p -t 720p -d tv:mod=16 --allow none"
  expect_incomplete_ladder(arguments, """
    Source: 1920x1080 with 1:1 pixels, displayed as 16:9

    target  size      pixel  compromise  distortion  devices
    1080p   none
    720p    1280x720  1:1    exact       none        tv

    1080p doesn't serve tv: no size near this target fits with the compromises allowed

    """)
}
