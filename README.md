# ladder

A streaming service offers each film at several frame sizes, so that a player can pick one to suit
its screen and its connection. That set of sizes is called a *ladder*. Devices are fussy about them:
a television may need both sides to be divisible by 16, and few such frames have a film's shape.

This command works out the ladder. You give it the film's size, the sizes that you're aiming for and
each device's demands. It finds a frame of exactly the film's shape where it can, and otherwise the
smallest crop, bars or change of pixel shape. It only prints the sizes, and encodes no video.

## Making a ladder
Build the command with `stet release -o out/ladder`. This example asks for three sizes of a
1998x1080 film, for three devices:

    $ out/ladder 1998x1080 --protect 1960x1060 -t 1920x1080 -t 1280x720 -t 360p \
        -d web:mod=2 -d tv:mod=16 -d phone:mod=16,max=1280x720 --chroma 420 --filters
    Source: 1998x1080 with 1:1 pixels, displayed as 37:20

    target     size       pixel  compromise                     distortion  devices       filter
    1920x1080  1920x1040  1:1    crop 2 left, 2 right (0.201%)  0.008%      web,tv        crop=1994:1080:2:0,scale=1920:1040,setsar=1/1
    1920x1080  1850x1000  1:1    exact                          none        web           scale=1850:1000,setsar=1/1
    1280x720   1258x680   1:1    exact                          none        web           scale=1258:680,setsar=1/1
    1280x720   1248x672   1:1    crop 2 top, 2 bottom (0.371%)  0.015%      web,tv,phone  crop=1998:1076:0:2,scale=1248:672,setsar=1/1
    360p       666x360    1:1    exact                          none        web           scale=666:360,setsar=1/1
    360p       656x352    1:1    crop 4 top, 4 bottom (0.741%)  0.010%      web,tv,phone  crop=1998:1072:0:4,scale=656:352,setsar=1/1

    1920x1080 doesn't serve phone: its limits allow no size near this target

Each `-t` is a target to fit in, and each `-d` is a device. `--protect` allows a crop, so long as it
keeps the middle 1960x1060 of the picture. Each row is one video to encode, and its last column is
the filter to give the encoder. Every device gets its own best size, so a target may have several
rows. Add `--share` if you'd rather encode fewer videos.

Most video shares its color between neighboring pixels, so it can only be sized, cut or padded in
whole *steps*. `--chroma` names the format, which sets the step. For the usual `420`, a step is 2
pixels both across and down. For `422` it's 2 across and 1 down, and for `444` it's 1 each way.

## What to give it
The first argument is the source's size in stored pixels. Sizes and the terms of a pixel's shape run
from 1 to 65535.

| Option | Meaning |
|-|-|
| `-t`, `--target` | A box to fit in, such as `1280x720`, or a height with any width, such as `720p`. Give one or more. |
| `-d`, `--device` | A name and its demands, such as `tv:mod=16x8,max=1920x1080,pixels=any`. Give one or more. |
| `--pixel 32:27` | The shape of the source's pixels. They're square by default. |
| `--protect 1900x1000+10+80` | The area that no crop may cut, as size+left+top. A size alone is centered. By default it's the whole picture, so nothing is cropped. |
| `--slack 10` | How many percent below a target a size may be, for a better shape. It's 5 by default. Rounding down to a multiple can take a size lower. |
| `--allow pixel,crop,pad` | The compromises to use, in order of preference, or `none` for exact sizes only. By default it's all three, in this order. |
| `--share` | Gives the devices one size for each target where they can share it. It leaves out no device and prints no needless size, but may not find the fewest. |
| `--chroma 420` | Keeps every frame side, cut and bar to whole steps. It's `444` by default. The source and its protected area may still have odd sides and offsets. |
| `--cut-from bottom` | Takes a crop's whole cut from the `top`, `bottom`, `left` or `right`, if the crop is on that pair of sides. The cut stops at the protected area, and the opposite side gives the rest. It adds no crop, moves no bars and changes no size. |
| `--filters` | Adds a last column, with each size's filter in the form that encoders take. |

| Demand | Meaning |
|-|-|
| `mod=16`, `mod=16x8` | What both sides, or the width and the height, must be divisible by. It's 1 by default. |
| `max=1920x1080` | The largest frame. |
| `pixels=square`, `any`, `255` | The pixel shapes that it shows. A number is the largest term allowed. It's `square` by default. |

If a device has no size of its own at a target of any width, such as `720p`, and its `max` is that
tall, it gets the size for a box of its own width. So `max=1280x720` gets a 2048x858 film at
1246x522.

## What it prints
A target's sizes come largest first. Each lists every device that can play it, and its `compromise`
is one of these:
- `exact`: the whole picture fills the frame, in exactly the source's displayed shape.
- `rounding`: the whole picture fills the frame, and is within half a step of that shape.
- `crop`: the source pixels to cut before scaling, and their share of the picture.
- `pad`: the bars to add after scaling, and their share of the frame.
- `pixels wider` or `narrower`: the whole picture fills the frame, and the `pixel` column has the
  shape to signal. It's compared with 1:1 or the source's own, whichever is nearer.

`distortion` is how far the picture is still squashed or stretched after that. Each percentage is a
share of the larger of the two things compared, so 4:3 pixels show as 25% wider than 1:1.

Targets that come out the same share their rows, and a target with no size shows `none`. A line
below the table gives the reason for each device that a target doesn't serve.

With `--filters`, each size's `filter` has these parts, in this order and joined by commas:
1. `crop=W:H:LEFT:TOP`, the part of the source that's kept, if something is cut. If `W` or `H`
   isn't whole steps, `:exact=1` follows, so that the encoder doesn't round it.
2. `scale=W:H`, the picture's size without bars, if that differs from what's kept.
3. `pad=W:H:LEFT:TOP`, the frame and the picture's place in it, if there are bars.
4. `setsar=N/D`, the pixel's shape. If either term is over 100, `:max=65535` follows, so that the
   encoder doesn't round it.

It exits with 0, or with 1 if a target or a device has no size at all, 2 for a mistake on the
command line and 3 if the output can't be written. A closed pipe ends it quietly, with 141.

## Limits
- Each target is solved alone, so with two kinds of pixel a lower target can get more pixels than a
  higher one. `720x576 --pixel 64:45 -d tv:mod=16,pixels=any` gets 320x256 at `270p`, and 432x240 at
  `240p`.
- A nearer shape outweighs leaving the picture unscaled. `1920x817 --protect 1920x810 -t 1080p
  -d web:mod=2` is scaled to 1880x800, though cutting one line would give 1920x816.
- A search takes milliseconds, unless `--allow` leaves out `pad` and nothing fits. It then tries
  every frame, for each device and target. With a wide slack, that can take seconds at 8K, and
  minutes at 65535 pixels.

## What's proved
The compiler proves these rules for every run that finishes, from the point where the command line
has been read up to the table's cells. The first three hold because the search checks each frame on
every run, and passes over any that would break them.
- A size is called exact only if its displayed shape equals the source's as a fraction.
- No picture is enlarged or more than half a step out of shape, and no crop cuts into the protected
  area.
- Cuts and bars are whole steps. With `--cut-from`, the opposite side loses nothing unless one more
  step from the chosen side is protected.
- A size fits in its target, is whole steps, and uses no compromise that `--allow` leaves out.
- A size lists just the devices whose limits it meets. A device is unserved at a target just if no
  size there lists it, and only if the search for that device alone finds nothing.
- Without `--share`, a device that could play an exact size of whole steps within the slack, in
  square pixels or the source's own, gets an exact size or else a picture with more lines.
- `--share` serves every device that's served without it, and each of its sizes is some device's
  only one at that target.
- Each row gives its own size's frame, pixel shape, crop, bars and devices, and the parts of its
  filter make just that size.

The source has claims for finer rules too, and `stet prove --list-claims` lists them all.

## What's only tested
- The choice of the best size is proved only in part. All of it, including the reason that's given
  when there's no size and the devices that `--share` puts together, is compared with a slow model
  that tries every frame. So are the steps that each `--chroma` stands for.
- Reading the command line and printing the table are tested by running random commands and reading
  their output back. That covers the percentages, the filters' text and the exit code, and that
  `--cut-from` changes nothing but the place of a cut. No real encoder is run.
- It's only tested that no input makes the program crash, and that the search ends.

`stet prove` checks the proofs, and `stet test --scripts` runs the tests and the example above.
