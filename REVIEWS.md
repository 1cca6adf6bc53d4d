# Reviews

## 2027-01-08, at e925c6e
One small bug was found. No answer broke any of the spec's three guarantees.

### What was tried
- 40,000 random commands, each with and without `--cut-from`, on real film formats, tiny sources and
  numbers up to 65535. A separate checker read each table and filter back. It checked the devices,
  exactness, missed exact sizes, enlargement, the protected area, steps, distortion, the place of a
  cut, `:exact=1`, repeated rows and the exit code. None crashed.
- Sources whose pixels aren't square, against a grid of common targets, `mod` and `max`.
- Odd device names, repeated and malformed options, and a full or closed output.
- The gaps that README.md and NOTES.md name. No real encoder was available to run the filters.

### Bug: a target can list the same size twice

    $ ladder 704x576 --pixel 12:11 -t 144p --slack 10 --filters \
        -d box:mod=32,pixels=any -d phone:mod=32x16,pixels=any,max=176x144

The right answer is one row, since README.md says that none of a target's sizes is repeated. The
program exits with 0, and prints two rows with the same frame, pixel shape, devices and filter. They
seem to have different costs, and a script that encodes each row would make the same video twice.

    144p    160x128  16:15  pixels narrower than 12:11 (2.223%)  none        box,phone  scale=160:128,setsar=16/15
    144p    160x128  16:15  pixels wider than 1:1 (6.250%)       none        box,phone  scale=160:128,setsar=16/15

This one repeats 448x320 in the same way. It's rare, and wasn't seen with the default slack.

    $ ladder 704x480 --pixel 10:11 -t 360p --slack 10 --filters \
        -d a:mod=64,pixels=any -d b:mod=64,pixels=any,max=480x320

### For the owner to decide
Each of these follows README.md or NOTES.md, so none counts as a bug, but each could hurt a user.
1. **`--cut-from` can take the whole cut from the opposite side.**
   `1998x1080 --protect 1998x1060+0+20 -t 360p -d tv:mod=16 --cut-from bottom` prints "crop 8 top,
   0 bottom", with no warning and exit 0. The bad edge stays. This is the open question in NOTES.md.
2. **`--share` can print a size that nobody needs.** `1920x1080 -t 640x360 --allow pixel --share
   -d a:mod=4,pixels=16 -d b:mod=32x16,pixels=255 -d c:mod=64,pixels=any` prints 640x320 for all
   three, and also 640x352 for `b` alone. With `c` first, it prints only 640x320.
3. **A 720p device gets nothing at `720p` from a wide film.** `2048x858 -t 720p -d p:max=1280x720`
   prints `none` and exits with 1. With `-t 1280x720`, it gets 1246x522.
4. **A nearer shape outweighs leaving the picture unscaled.**
   `1920x817 --protect 1920x810 -t 1080p -d web:mod=2` scales the film to 1880x800, though cutting one
   line would give 1920x816.
5. **A search that finds nothing can be slow.**
   `65535x65534 -t 65535p -d a:mod=2 --allow crop --slack 40` took 84 seconds. One like it at 8K took
   1.3 seconds.

An earlier ticket settled the rules behind these three. This is what they can cost:
- `1918x1078 -t 1080p -d disc:mod=1920x1080` has no size, since bars go on only one pair of sides.
- `1828x1556 --pixel 2:1 -t 1920x1080 -d a:mod=2` gets an exact 1828x778. With `pixels=any`, it gets an
  inexact 1250x1064, which has more lines but fewer pixels.
- `1920x1080 -t 360p -d a:mod=16 -d b:mod=10 -d c:mod=6 --share` gets 480x240, with 11% of it bars.

## 2027-01-08, second review, at cb2dc25
One more small bug was found, and the one above turns out to happen with the default slack too. No
wrong size was seen.

### What was tried
The first review checked that each answer is valid. This one asked whether it's the best, and how
the answers to related commands compare.
- 29,900 commands for one device, on real film formats, against a new brute-force model that uses
  exact fractions and follows NOTES.md. They varied every option that affects the choice. The size,
  pixel shape, compromise, place of a cut or bars, and exit code all agreed.
- 20,000 sets of two or three devices: each alone, together, in reverse order and with `--share`.
  Without `--share`, their order never changed a size.
- Whole ladders from 2160p to 144p, comparing each target with those below it.
- Speed. 30,000 commands with extreme numbers and `pad` allowed took at most 0.02 seconds, and 1,200
  at 4K to 8K without it took at most 0.7. Up to 10,000 devices or 2,000 targets took at most 1.2.
  None crashed.
- Options with no value, odd ways to write a number, and names with wide characters or bad UTF-8.
- There's still no real encoder to run the filters.

### Bug: two targets with the same outcome don't share a row

    $ ladder 2880x2160 --pixel 2:1 -t 2160p -t 1080p --filters \
        -d disc:mod=1920x1080,max=1920x1080,pixels=any

The right answer is one row, for `2160p,1080p`, since NOTES.md says that targets with the same
outcome share rows. The program exits with 0, and prints two rows with the same frame, pixel shape,
device and filter. The same video seems to cost 33% at one target and 25% at the other, and a script
would encode it twice. It needs a source whose pixels aren't square, and was seen in 1 of 20,000
ladders.

    2160p   1920x1080  3:2    pixels wider than 1:1 (33.334%)     none        disc     scale=1920:1080,setsar=3/2
    1080p   1920x1080  3:2    pixels narrower than 2:1 (25.000%)  none        disc     scale=1920:1080,setsar=3/2

### The first review's bug, with the default slack
It's still there. This prints 512x320 at 10:9 twice, where the right answer is one row:

    $ ladder 720x480 --pixel 32:27 -t 544x576 -d a:mod=64,pixels=any -d b:mod=64,pixels=16

### For the owner to decide
Each of these follows NOTES.md, so none counts as a bug, but each could hurt a user.
1. **A lower target can get a larger frame than a higher one.** The kind of pixel is chosen afresh
   at each target. `720x576 --pixel 64:45 -t 270p -t 240p -d tv:mod=16,pixels=any` gives 320x256 at
   270p, and 432x240 at 240p, which has 27% more pixels. A player that steps down would have more to
   decode. It was common with such sources and `pixels=any`, and wasn't seen with square pixels.
2. **Looser limits can leave a device with nothing.** `1920x1080 -t 480p -d old:max=720x480` exits
   with 1, and says that its limits allow no size near this target. With the stricter
   `old:mod=720x480,max=720x480`, it gets 720x480.
3. **`--share` can take away a device's only size.** `1920x1080 -t 480p -d dvd:mod=720x480
   -d tv:mod=32 -d old:max=720x480` serves all three, and exits with 0. With `--share`, `dvd` and `tv`
   get 1440x480, with 41% of it bars, `old` gets nothing, and it exits with 1.
