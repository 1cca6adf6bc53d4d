// Commands with --cut-from. The one for the left side is in share.tests.
import server/scenarios
import ./tool { expect_ladder }

with scenarios

test "--cut-from bottom takes the whole cut there, and leaves the other pair alone" {
  arguments = "1998x1080 --protect 1900x1000 -t 1920x1080 -t 1280x720 -t 360p"
    + " -d web:mod=2 -d tv:mod=16 --cut-from bottom"
  expect_ladder(arguments, """
    Source: 1998x1080 with 1:1 pixels, displayed as 37:20

    target     size       pixel  compromise                     distortion  devices
    1920x1080  1920x1040  1:1    crop 2 left, 2 right (0.201%)  0.008%      web,tv
    1920x1080  1850x1000  1:1    exact                          none        web
    1280x720   1258x680   1:1    exact                          none        web
    1280x720   1248x672   1:1    crop 0 top, 4 bottom (0.371%)  0.015%      web,tv
    360p       666x360    1:1    exact                          none        web
    360p       656x352    1:1    crop 0 top, 8 bottom (0.741%)  0.010%      web,tv

    """)
}

test "--cut-from top moves the filter's crop too" {
  arguments = "720x486 --pixel 10:11 --protect 660x440 -t 480p -t 360p"
    + " -d tv:mod=16 --chroma 420 --filters --cut-from top"
  expect_ladder(arguments, """
    Source: 720x486 with 10:11 pixels, displayed as 400:297

    target  size     pixel  compromise                     distortion  devices  filter
    480p    624x464  1:1    rounding                       0.147%      tv       scale=624:464,setsar=1/1
    360p    480x352  1:1    crop 6 top, 0 bottom (1.235%)  none        tv       crop=720:480:0:6,scale=480:352,setsar=1/1

    """)
}

test "--cut-from right leaves the left edge whole" {
  arguments = "1998x1080 --protect 1900x1000 -t 1920x1080 -t 360p"
    + " -d tv:mod=16 --filters --cut-from right"
  expect_ladder(arguments, """
    Source: 1998x1080 with 1:1 pixels, displayed as 37:20

    target     size       pixel  compromise                     distortion  devices  filter
    1920x1080  1920x1040  1:1    crop 0 left, 4 right (0.201%)  0.008%      tv       crop=1994:1080:0:0,scale=1920:1040,setsar=1/1
    360p       656x352    1:1    crop 4 top, 4 bottom (0.741%)  0.010%      tv       crop=1998:1072:0:4,scale=656:352,setsar=1/1

    """)
}

test "--cut-from stops at the protected area, and the size stays the same" {
  arguments = "1998x1080 --protect 1998x1060+0+15 -t 360p -d tv:mod=16 --filters --cut-from bottom"
  expect_ladder(arguments, """
    Source: 1998x1080 with 1:1 pixels, displayed as 37:20

    target  size     pixel  compromise                     distortion  devices  filter
    360p    656x352  1:1    crop 3 top, 5 bottom (0.741%)  0.010%      tv       crop=1998:1072:0:3,scale=656:352,setsar=1/1

    """)
}

test "--cut-from doesn't move bars" {
  arguments = "1998x1080 --protect 1900x1000 -t 1920x1080"
    + " -d disc:mod=1920x1080 --allow pad --filters --cut-from bottom"
  expect_ladder(arguments, """
    Source: 1998x1080 with 1:1 pixels, displayed as 37:20

    target     size       pixel  compromise                      distortion  devices  filter
    1920x1080  1920x1080  1:1    pad 21 top, 21 bottom (3.889%)  0.016%      disc     scale=1920:1038,pad=1920:1080:0:21,setsar=1/1

    """)
}

test "with --chroma 422, a cut from the top may be odd, and an odd height isn't marked" {
  arguments = "1920x817 --protect 1860x780 -t 480p -t 360p"
    + " -d tv:mod=16 --chroma 422 --filters --cut-from top"
  expect_ladder(arguments, """
    Source: 1920x817 with 1:1 pixels, displayed as 1920:817

    target  size      pixel  compromise                     distortion  devices  filter
    480p    1088x464  1:1    crop 2 left, 2 right (0.209%)  0.015%      tv       crop=1916:817:2:0,scale=1088:464,setsar=1/1
    360p    832x352   1:1    crop 5 top, 0 bottom (0.612%)  0.038%      tv       crop=1920:812:0:5,scale=832:352,setsar=1/1

    """)
}
