// Commands with a target of any width, and a device that is too narrow for the film.
import server/scenarios
import ./tool { expect_incomplete_ladder, expect_ladder }

with scenarios

test "a 720p device gets a wide film at 720p" {
  arguments = "2048x858 -t 720p -d p:max=1280x720"
  expect_ladder(arguments, """
    Source: 2048x858 with 1:1 pixels, displayed as 1024:429

    target  size      pixel  compromise  distortion  devices
    720p    1246x522  1:1    rounding    0.002%      p

    """)
}

test "a shorter device, or one in a box of a given width, isn't sought at its own width" {
  arguments = "1920x1080 -t 720p -t 854x480 -t 480p -d old:max=720x480"
  expect_incomplete_ladder(arguments, """
    Source: 1920x1080 with 1:1 pixels, displayed as 16:9

    target        size     pixel  compromise  distortion  devices
    720p,854x480  none
    480p          720x405  1:1    exact       none        old

    720p,854x480 doesn't serve old: its limits allow no size near this target

    """)
}

test "65535x720 is a target of any width, and targets with different reasons don't share rows" {
  arguments = "2048x858 -t 720p -t 65535x720 -t 65534x720 -t 721p -d p:max=1280x720 --allow none"
  expect_incomplete_ladder(arguments, """
    Source: 2048x858 with 1:1 pixels, displayed as 1024:429

    target          size  pixel  compromise  distortion  devices
    720p,65535x720  none
    65534x720,721p  none

    720p,65535x720 doesn't serve p: no size near this target fits with the compromises allowed
    65534x720,721p doesn't serve p: its limits allow no size near this target

    """)
}
