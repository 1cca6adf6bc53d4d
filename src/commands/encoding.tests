// Commands with --chroma and --filters, which make a size ready to encode.
import server/scenarios
import ./tool { expect_ladder, run }

with scenarios

test "--chroma 420 leaves no odd bar" {
  arguments = "1920x1080 -t 1080p -t 720p -t 480p -t 360p -d tv:mod=16 --chroma 420"
  expect_ladder(arguments, """
    Source: 1920x1080 with 1:1 pixels, displayed as 16:9

    target  size       pixel  compromise                    distortion  devices
    1080p   1904x1072  1:1    rounding                      0.094%      tv
    720p    1280x720   1:1    exact                         none        tv
    480p    848x480    1:1    pad 0 top, 2 bottom (0.417%)  0.210%      tv
    360p    624x352    1:1    rounding                      0.285%      tv

    """)
}

test "--chroma 422 keeps bars even only across" {
  arguments = "4096x1716 -t 3840x2160 -t 640x360 -d tv:mod=16x8 --chroma 422 --filters"
  expect_ladder(arguments, """
    Source: 4096x1716 with 1:1 pixels, displayed as 1024:429

    target     size       pixel  compromise                    distortion  devices  filter
    3840x2160  3744x1568  1:1    pad 0 left, 2 right (0.054%)  0.020%      tv       scale=3742:1568,pad=3744:1568:0:0,setsar=1/1
    640x360    608x256    1:1    pad 0 top, 1 bottom (0.391%)  0.111%      tv       scale=608:255,pad=608:256:0:0,setsar=1/1

    """)
}

test "--chroma 444 is the default" {
  arguments = "1920x1080 -t 1080p -t 360p -d tv:mod=16 -d web"
  expect run("{arguments} --chroma 444") == run(arguments)
}

test "a source with an odd height isn't enlarged to make its bars even" {
  arguments = "1920x817 -t 1920x1080 -d disc:mod=1920x1080 -d web --chroma 420 --filters"
  expect_ladder(arguments, """
    Source: 1920x817 with 1:1 pixels, displayed as 1920:817

    target     size       pixel  compromise                         distortion  devices   filter
    1920x1080  1920x1080  1:1    pad 132 top, 132 bottom (24.445%)  0.123%      disc,web  scale=1920:816,pad=1920:1080:0:132,setsar=1/1
    1920x1080  1880x800   1:1    rounding                           0.003%      web       scale=1880:800,setsar=1/1

    """)
}

test "a crop moves aside by whole steps, and its filter follows" {
  arguments = "1998x1080 --protect 1998x1060+0+3 -t 1080p -t 360p"
    + " -d web -d tv:mod=16 --chroma 420 --filters"
  expect_ladder(arguments, """
    Source: 1998x1080 with 1:1 pixels, displayed as 37:20

    target  size       pixel  compromise                     distortion  devices  filter
    1080p   1998x1080  1:1    exact                          none        web      setsar=1/1
    1080p   1984x1072  1:1    rounding                       0.041%      web,tv   scale=1984:1072,setsar=1/1
    360p    666x360    1:1    exact                          none        web      scale=666:360,setsar=1/1
    360p    656x352    1:1    crop 2 top, 6 bottom (0.741%)  0.010%      web,tv   crop=1998:1072:0:2,scale=656:352,setsar=1/1

    """)
}

test "a frame is padded if no crop of whole steps clears the protected area" {
  arguments = "1998x1080 --protect 1998x1072+0+3 -t 360p -d tv:mod=16 --chroma 420 --filters"
  expect_ladder(arguments, """
    Source: 1998x1080 with 1:1 pixels, displayed as 37:20

    target  size     pixel  compromise                    distortion  devices  filter
    360p    656x352  1:1    pad 2 left, 2 right (0.610%)  0.123%      tv       scale=652:352,pad=656:352:2:0,setsar=1/1

    """)
}

test "--filters adds a column, and keeps a fine pixel shape from being rounded" {
  arguments = "2048x858 -t 1280x720 -t 640x360 -d box:mod=16,pixels=any --filters"
  expect_ladder(arguments, """
    Source: 2048x858 with 1:1 pixels, displayed as 1024:429

    target    size      pixel      compromise                         distortion  devices  filter
    1280x720  1264x528  1024:1027  pixels narrower than 1:1 (0.293%)  none        box      scale=1264:528,setsar=1024/1027:max=65535
    640x360   608x256   8192:8151  pixels wider than 1:1 (0.501%)     none        box      scale=608:256,setsar=8192/8151:max=65535

    """)
}

test "a crop that keeps an odd side tells the encoder not to round it" {
  arguments = "1920x817 --protect 1860x780 -t 480p -t 360p -d tv:mod=16 --chroma 420 --filters"
  expect_ladder(arguments, """
    Source: 1920x817 with 1:1 pixels, displayed as 1920:817

    target  size      pixel  compromise                     distortion  devices  filter
    480p    1088x464  1:1    crop 2 left, 2 right (0.209%)  0.015%      tv       crop=1916:817:2:0:exact=1,scale=1088:464,setsar=1/1
    360p    832x352   1:1    crop 2 top, 2 bottom (0.490%)  0.086%      tv       crop=1920:813:0:2:exact=1,scale=832:352,setsar=1/1

    """)
}
