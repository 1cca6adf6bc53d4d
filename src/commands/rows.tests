// Which sizes get one row, and which targets share their rows.
import server/scenarios
import ./tool { expect_ladder }

with scenarios

test "a size that's reached from both kinds of pixel has one row" {
  arguments = "704x576 --pixel 12:11 -t 144p --slack 10 --filters"
    + " -d box:mod=32,pixels=any -d phone:mod=32x16,pixels=any,max=176x144"
  expect_ladder(arguments, """
    Source: 704x576 with 12:11 pixels, displayed as 4:3

    target  size     pixel  compromise                           distortion  devices    filter
    144p    160x128  16:15  pixels narrower than 12:11 (2.223%)  none        box,phone  scale=160:128,setsar=16/15

    """)
}

test "devices that take different pixels get one row for the same size" {
  arguments = "720x480 --pixel 32:27 -t 544x576 -d a:mod=64,pixels=any -d b:mod=64,pixels=16"
  expect_ladder(arguments, """
    Source: 720x480 with 32:27 pixels, displayed as 16:9

    target   size     pixel  compromise                           distortion  devices
    544x576  512x320  10:9   pixels narrower than 32:27 (6.250%)  none        a,b

    """)
}

test "a target above the source shares the rows of one at the source's height" {
  arguments = "720x480 --pixel 32:27 -t 1080p -t 480p -t 360p -d dvd:pixels=any -d web:mod=2"
  expect_ladder(arguments, """
    Source: 720x480 with 32:27 pixels, displayed as 16:9

    target      size     pixel  compromise  distortion  devices
    1080p,480p  720x480  32:27  exact       none        dvd
    1080p,480p  704x396  1:1    exact       none        dvd,web
    360p        640x360  1:1    exact       none        dvd,web

    """)
}

test "targets that reach one size from different kinds of pixel share its row" {
  arguments = "2880x2160 --pixel 2:1 -t 2160p -t 1080p --filters"
    + " -d disc:mod=1920x1080,max=1920x1080,pixels=any"
  expect_ladder(arguments, """
    Source: 2880x2160 with 2:1 pixels, displayed as 8:3

    target       size       pixel  compromise                          distortion  devices  filter
    2160p,1080p  1920x1080  3:2    pixels narrower than 2:1 (25.000%)  none        disc     scale=1920:1080,setsar=3/2

    """)
}

test "targets share rows if only the order of their sizes differs" {
  arguments = "1920x1080 -t 854x384 -t 854x432"
    + " -d a:mod=64x32,pixels=any,max=720x480 -d b:mod=64 -d c:mod=64,pixels=any"
  expect_ladder(arguments, """
    Source: 1920x1080 with 1:1 pixels, displayed as 16:9

    target           size     pixel  compromise                         distortion  devices
    854x384,854x432  704x384  32:33  pixels narrower than 1:1 (3.031%)  none        a,c
    854x384,854x432  704x384  1:1    pad 10 left, 11 right (2.983%)     0.049%      a,b,c

    """)
}
