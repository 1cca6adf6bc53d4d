# ladder

Finds a ladder of video frame sizes that keep a film's shape and meet each device's limits. It looks
for an exact fit by common divisors. Where there's none, it uses continued fractions to find the
smallest crop, padding or change of pixel shape.

Build it with `stet release -o out/ladder`.

    $ out/ladder 1998x1080 --protect 1960x1060 -t 1920x1080 -t 1280x720 -t 360p \
        -d web:mod=2 -d tv:mod=16 -d phone:mod=16,max=1280x720
    Source: 1998x1080 with 1:1 pixels, displayed as 37:20

    target     size       pixel  compromise                     distortion  devices
    1920x1080  1920x1040  1:1    crop 2 left, 2 right (0.201%)  0.008%      web,tv
    1920x1080  1850x1000  1:1    exact                          none        web
    1280x720   1258x680   1:1    exact                          none        web
    1280x720   1248x672   1:1    crop 2 top, 2 bottom (0.371%)  0.015%      web,tv,phone
    360p       666x360    1:1    exact                          none        web
    360p       656x352    1:1    crop 4 top, 4 bottom (0.741%)  0.010%      web,tv,phone

    1920x1080 doesn't serve phone: its limits allow no size near this target

## What to give it
The operand is the source's size in stored pixels. Sizes and terms run from 1 to 65535.

| Option | Meaning |
|-|-|
| `-t`, `--target` | A box to fit in, such as `1280x720`, or a height with any width, such as `720p`. Give one or more. |
| `-d`, `--device` | A name and its demands, such as `tv:mod=16x8,max=1920x1080,pixels=any`. Give one or more. |
| `--pixel 32:27` | The shape of the source's pixels. They're square by default. |
| `--protect 1900x1000+10+80` | The area that no crop may cut, as size+left+top. A size alone is centered. By default it's the whole picture, so nothing is cropped. |
| `--slack 5` | How many percent below a target a size may be, for a better shape. Rounding down to a multiple can take it lower. |
| `--allow pixel,crop,pad` | The compromises to use, in order of preference, or `none` for exact sizes only. |
| `--share` | Gives the devices one size for each target where they can share it. It leaves out no device and prints no needless size, but may not find the fewest. Without it, each gets its own best. |
| `--chroma 420` | Keeps every frame side, cut and bar to whole steps: 2 across and 2 down for `420`, 2 and 1 for `422`, and 1 and 1 for `444`, the default. The source and its protected area may still be odd. |
| `--cut-from bottom` | Takes a crop's whole cut from the `top`, `bottom`, `left` or `right`, if the crop is on that pair of sides. The cut stops at the protected area, and the opposite side gives the rest. It adds no crop, moves no bars and changes no size. |
| `--filters` | Adds a last column, with each size's filter in the form that encoders take. |

| Demand | Meaning |
|-|-|
| `mod=16`, `mod=16x8` | What both sides, or the width and the height, must be divisible by. It's 1 by default. |
| `max=1920x1080` | The largest frame. |
| `pixels=square`, `any`, `255` | The pixel shapes that it shows. A number is the largest term allowed. It's `square` by default. |

If a device has no size of its own at a target of any width, such as `720p`, and its `max` is that tall,
it gets the size for a box of its own width. So `max=1280x720` gets a 2048x858 film at 1246x522.

## What it prints
Each size lists every device that can play it, and one of these:
- `exact`: the whole picture fills the frame, in exactly the source's displayed shape.
- `rounding`: the whole picture fills the frame, and is within half a step of that shape.
- `crop`: the source pixels to cut before scaling, and their share of the picture.
- `pad`: the bars to add after scaling, and their share of the frame.
- `pixels wider` or `narrower`: the whole picture fills the frame, and the `pixel` column has the
  shape to signal. It's compared with 1:1 or the source's own, whichever is nearer.

`distortion` is how far the picture is still squashed or stretched after that. Each percentage is a
share of the larger of the two things compared, so 4:3 pixels show as 25% wider than 1:1.

With `--filters`, each size's `filter` has these parts, in this order and joined by commas:
1. `crop=W:H:LEFT:TOP`, the part of the source that's kept, if something is cut. If `W` or `H`
   isn't whole steps, `:exact=1` follows, so that the encoder doesn't round it.
2. `scale=W:H`, the picture's size without bars, if that differs from what's kept.
3. `pad=W:H:LEFT:TOP`, the frame and the picture's place in it, if there are bars.
4. `setsar=N/D`, the pixel's shape. If either term is over 100, `:max=65535` follows, so that the
   encoder doesn't round it.

It exits with 0, or with 1 if a target or a device has no size at all, 2 for a mistake on the
command line and 3 if the output can't be written. A closed pipe ends it quietly, with 141.

## Limits
- Each target is solved alone, so with two kinds of pixel a lower target can get more pixels than a
  higher one. `720x576 --pixel 64:45 -d tv:mod=16,pixels=any` gets 320x256 at `270p`, and 432x240 at
  `240p`.
- A nearer shape outweighs leaving the picture unscaled. `1920x817 --protect 1920x810 -t 1080p
  -d web:mod=2` is scaled to 1880x800, though cutting one line would give 1920x816.
- A search takes milliseconds, unless `--allow` leaves out `pad` and nothing fits. It then tries every
  frame, for each device and target. With a wide slack, that can take seconds at 8K, and minutes at
  65535 pixels.

## What's proved
The proofs start once the command line has been read, and end at the table's cells. They cover every
run that finishes. A step is 1 or 2 pixels, as `--chroma` sets it.

**Each size.** The search checks each frame that it tries, and passes over one that would break a
rule. Those checks run every time, and are proved to be enough for these:
- A size is called exact only if its displayed shape equals the source's as a fraction.
- No picture is enlarged, in stored columns or rows, and no crop cuts into the protected area.
- No picture is more than half a step from its true shape, in its width or else in its height.
- Each cut and each bar is whole steps.
- With `--cut-from`, the opposite side loses nothing, unless one more step from the chosen side
  would cut into the protected area.
- `--cut-from` doesn't change whether a crop suits a frame or how much it cuts, and doesn't move a
  crop on the other pair of sides. That the rest of the table is then the same is only tested.

**The ladder,** with or without `--share`:
- A size fits in its target. It has just the compromise that its row names, and no crop, bars or new
  pixel shape that `--allow` leaves out. A crop or bars are on one pair of sides.
- A size's width and height are whole steps.
- A size lists at least one device: all of the given ones whose limits it meets, and no other.
- At each target, a device is either listed for a size or counted as unserved, and never both. It's
  unserved only if the search for that device alone finds nothing.
- A target's sizes come largest first, by area.
- No two of a target's sizes have the same frame, pixel shape, crop and bars. That compares a pixel
  shape's terms, and it's only tested that they're the lowest.
- At a target of any width, a device whose `max` is tall enough is served if it would have a size of
  its own in a box of its `max` width. That it then gets that size is only tested.

**With `--share`:**
- A device that's served at a target without it is served there with it.
- Every size is some device's only size at that target.

**The choice of size,** without `--share`. These compare what a device gets with the *nearby* frames
that it can play. The ideal size is the largest of the film's shape that fits both the target and the
source. A nearby frame's sides are whole steps, no longer than the ideal's, and shorter by at most
the slack.
- If a nearby frame is exact, in square pixels or the source's own, the device gets an exact size or
  else a picture with more lines.

If the source's pixels are square, or the device doesn't take them, these hold too:
- If any nearby frames are exact, the device gets the largest of them.
- If a compromise in `--allow` suits a nearby frame, the device gets a frame at least as near to the
  film's shape. Whether a compromise suits a frame is only tested.
- The same goes for a nearby frame that only needs rounding, except with `--allow none`.

**The table's cells:**
- Each size of each target has a row, a target with no size has `none`, and there are no other rows.
- Targets share rows just if they have the same sizes, in any order, and leave the same devices
  unserved for the same reasons.
- A new pixel shape is described against 1:1 or the source's own, whichever gives the smaller
  percentage before rounding, and against 1:1 in a tie.
- A row has its size's own width, height, pixel shape, devices, and pixels of crop or bars. The words
  `exact`, `rounding`, `wider` and `narrower`, and a distortion of `none`, are true of it.
- With `--filters`, a row has its own size's filter. That filter's parts, applied to the source, give
  just that size, pixel shape, crop and bars, and no crop, scale or pad is there that does nothing.
  Its crop is marked for `:exact=1` just if the width or the height that it keeps isn't whole steps.
  Writing the parts out as text is only tested.

## What's only tested
- The rest of the choice: between two kinds of pixel, among frames that are past the ideal size or
  below the slack, among the compromises, and of the new pixel shape and the rounding and place of a
  crop or bars. Also the steps that each `--chroma` stands for, and the reason that's given when
  there's no size. All of it is compared with a slow model that tries every frame, on 10,000 small
  cases and 2,000 in real film formats, up to 8K and `pixels=any`. Each is run with every `--chroma`.
  The crops among 3,600 of them are run with every `--cut-from` too, and 5,000 of the small ones are
  run again at a target of any width.
- How far below its target a size can be, and that a device whose `max` is within the slack is served.
- Which devices `--share` puts together, the size that they get, and which rows it keeps and drops.
  1,200 ladders are compared with the model's, both with and without it, and 2,000 more with eight
  devices that share. Each is run with every `--chroma`.
- Reading the command line, and printing: the heading, the columns, the percentages, the lines about
  unserved devices and the exit code. 800 random commands have their output read back, and checked
  against the spec's rules by its own numbers, with every `--chroma`. The example above is run too.
- That `--cut-from` changes nothing in the output but the place of a cut, and no exit code. 1,600
  random commands are run with and without it, for every side and `--chroma`.
- A filter's text. Those commands are run with `--filters` too, and each filter is read back and
  applied to the source's measurements. No real encoder is run.
- That no input makes the program crash, and that the search ends.
