// Commands with --share.
import server/scenarios
import ./tool { expect_incomplete_ladder, expect_ladder, run }

with scenarios

test "--share leaves one size for both devices" {
  result = run("1920x1080 -t 1080p -d web:mod=2 -d tv:mod=16 --slack 10 --share")
  expect result.stdout.ends_with(
    "devices\n1080p   1792x1008  1:1    exact       none        web,tv\n"
  )
}

test "--share makes the compromise that the devices need together" {
  expect run("1998x1080 -t 1920x1080 -d a:mod=16 -d b:mod=6 --share").stdout.ends_with(
    "devices\n1920x1080  1872x1008  1:1    pad 3 left, 4 right (0.374%)  0.011%      a,b\n"
  )

  devices = "-d a:mod=16,pixels=any -d b:mod=16,pixels=1000"
  expect run("1920x1080 -t 1080p {devices} --share").stdout.ends_with(
    "devices\n1080p   1904x1072  1000:999  pixels wider than 1:1 (0.100%)  0.007%      a,b\n"
  )
}

test "with --share, a device that can't join a group starts another" {
  arguments = "1920x1080 -t 1080p"
    + " -d tv:mod=16 -d odd:mod=1x135 -d web:mod=2 --slack 10 --allow none --share"
  expect_ladder(arguments, """
    Source: 1920x1080 with 1:1 pixels, displayed as 16:9

    target  size       pixel  compromise  distortion  devices
    1080p   1920x1080  1:1    exact       none        odd,web
    1080p   1792x1008  1:1    exact       none        tv,web

    """)
}

test "--share keeps a device's only size" {
  arguments = "1920x1080 -t 1920x480 -d dvd:mod=720x480 -d tv:mod=32 -d old:max=720x480 --share"
  expect_ladder(arguments, """
    Source: 1920x1080 with 1:1 pixels, displayed as 16:9

    target    size      pixel  compromise                         distortion  devices
    1920x480  1440x480  1:1    pad 293 left, 294 right (40.764%)  0.040%      dvd,tv
    1920x480  720x480   1:1    pad 37 top, 38 bottom (15.625%)    none        dvd,old

    """)
}

test "--share prints no size that nobody needs" {
  arguments = "1920x1080 -t 640x360 --allow pixel --share"
    + " -d a:mod=4,pixels=16 -d b:mod=32x16,pixels=255 -d c:mod=64,pixels=any"
  expect_ladder(arguments, """
    Source: 1920x1080 with 1:1 pixels, displayed as 16:9

    target   size     pixel  compromise                          distortion  devices
    640x360  640x320  8:9    pixels narrower than 1:1 (11.112%)  none        a,b,c

    """)
}

test "devices share a size at 720p by the max that they have in common" {
  arguments = "2048x858 --protect 2000x840 -t 1080p -t 720p"
    + " -d web:mod=2 -d phone:mod=16,max=1280x720 --share --chroma 420 --filters"
  expect_ladder(arguments, """
    Source: 2048x858 with 1:1 pixels, displayed as 1024:429

    target  size      pixel  compromise                     distortion  devices    filter
    1080p   2048x858  1:1    exact                          none        web        setsar=1/1
    720p    1264x528  1:1    crop 0 top, 2 bottom (0.234%)  0.060%      web,phone  crop=2048:856:0:0,scale=1264:528,setsar=1/1

    1080p doesn't serve phone: its limits allow no size near this target

    """)
}

test "a shared size is whole steps, and a row with no size has no filter" {
  arguments = "2048x858 -t 1920x1080 -t 1280x720 -t 640x360"
    + " -d a:mod=5,max=1280x720 -d b:mod=3,max=1280x720 --share --chroma 420 --filters"
  expect_incomplete_ladder(arguments, """
    Source: 2048x858 with 1:1 pixels, displayed as 1024:429

    target     size      pixel  compromise                    distortion  devices  filter
    1920x1080  none
    1280x720   1230x510  1:1    pad 6 left, 6 right (0.976%)  0.054%      a,b      scale=1218:510,pad=1230:510:6:0,setsar=1/1
    640x360    630x270   1:1    pad 2 top, 4 bottom (2.223%)  0.025%      a,b      scale=630:264,pad=630:270:0:2,setsar=1/1

    1920x1080 doesn't serve a: its limits allow no size near this target
    1920x1080 doesn't serve b: its limits allow no size near this target

    """)
}

test "--cut-from left places a shared size's cut" {
  arguments = "2048x858 --protect 1900x800 -t 1280x720 -t 854x480 -t 640x360"
    + " -d web:mod=2 -d phone:mod=16 --share --chroma 420 --filters --cut-from left"
  expect_ladder(arguments, """
    Source: 2048x858 with 1:1 pixels, displayed as 1024:429

    target    size      pixel  compromise                      distortion  devices    filter
    1280x720  1264x528  1:1    crop 0 top, 2 bottom (0.234%)   0.060%      web,phone  crop=2048:856:0:0,scale=1264:528,setsar=1/1
    854x480   848x352   1:1    crop 4 top, 4 bottom (0.933%)   0.014%      web,phone  crop=2048:850:0:4,scale=848:352,setsar=1/1
    640x360   608x256   1:1    crop 10 left, 0 right (0.489%)  0.013%      web,phone  crop=2038:858:10:0,scale=608:256,setsar=1/1

    """)
}
