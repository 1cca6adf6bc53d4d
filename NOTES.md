# Notes

## Open questions about the spec
None.

## Rules that must always hold
1. Every size meets all the limits of the devices listed for it.
2. A size is called exact only if its displayed shape equals the source's, as a fraction.
3. No picture is enlarged, anywhere. That counts stored pixels along each side, so a 720x480 film
   with 32:27 pixels is at most 720x405 in square pixels, and never 853x480.
4. No crop cuts into the protected area.
5. No picture is squashed or stretched by more than half a step, in its width or else its height.
6. Unless sizes are shared, a device gets an exact size if there is one near the target, and
   otherwise the smallest compromise. Only more lines, in the other kind of pixel, can outweigh that.
7. Every frame side, cut and bar is whole steps. `--chroma` sets the step across and the step down.
8. A row's filter, applied to the source, gives just that row's size, pixel shape, crop and bars.
   Its crop ends with `:exact=1` just if the width or the height that it keeps isn't whole steps.
9. `--cut-from` only places a cut. With or without it, each row has the same size, pixel shape, total
   cut, bars, distortion and devices, and the exit code is the same.
10. A device that's served at a target without `--share` is served there with it, and every shared
    row is some device's only size at that target.
11. No target lists a size twice, and targets with the same outcome share rows. Sizes with the same
    frame, pixel shape, crop and bars are one size, and always read the same.

## Other rules
- With no `--protect`, the whole picture is protected.
- A size is never over its target, and the slack is 5% by default.
- A size with a new pixel shape isn't exact, even if that restores its displayed shape.
- Sizes are sought as if each device's `mod` also demanded the step, with or without `--share`. The
  source and its protected area may have odd sides and offsets, whatever the step.
- Targets, `max` and the slack all count stored pixels, and the slack is measured from the ideal
  size: the largest of the right shape that fits both the target and the source.
- So a target above the source gets the source's size.
- A side may round down to a multiple that's beyond the slack, even if the one above would fit, and
  the other side may then shrink by as large a share. With `--share`, that's the multiple that the
  devices have in common.
- A frame may pass the ideal size, up to the next multiple, but never the target. With bars, it may
  be larger than the source.
- A device's `max` is rounded down to a multiple in the same way, if it's within the slack. One
  that's beyond it takes no size lower, so the device has no size of its own there, unless rounding
  down meets it or the next rule applies.
- At a target of any width (`720p` or `65535x720`), a device that has no size of its own, and whose
  `max` is at least as tall as the target, gets what it would in a box of its `max` width by the
  target's height. So do devices that `--share` tries together, by the `max` that they have in
  common. The reason is "its limits allow no size" only if that's true of both boxes.
- The smallest compromise is the frame nearest in shape that an allowed method suits, and the larger
  of two as near. `--allow`'s order only chooses among the methods for that frame.
- If no allowed method suits a frame, but it's within half a step, it's used as `rounding`. Only
  `--allow none` rules that out.
- Sizes are sought in square pixels, and in the source's own if the device takes them. The nearer
  shape wins, unless its kind of pixel loses more lines than the slack allows and the other size's
  picture does have more lines. Columns don't count, so 656x480 can beat 864x480.
- A new pixel shape is the nearest fraction that the device takes. It's refused if the picture would
  be more than half a step out.
- A new pixel shape is described against 1:1 or the source's own, whichever gives the smaller
  percentage before rounding, even if the device doesn't take that shape. A tie goes to 1:1.
- A crop or bars are on one pair of sides, so a 1918x1078 film can't be had in a 1920x1080 frame.
- A pair's total is its true amount, rounded to the nearest step. A tie keeps more picture, unless
  the step is 2 and that would enlarge it. A crop whose true amount would enlarge the picture is
  refused, however it rounds.
- Cuts and bars are centered, with an odd step at the right or the bottom, but a crop on the pair of
  sides that `--cut-from` names is all on that side. Either way, a crop then moves aside by the
  fewest whole steps that clear the protected area. If it can't, cropping doesn't suit that frame.
- Where `--cut-from` meets the protected area, that side gives all the whole steps that it can spare,
  even none, and the opposite side gives the rest. There's no warning beyond the row.
- `--share` takes the devices in order, and puts each with the first group that still has a size. So
  it may not find the fewest sizes. A device with no size of its own joins no group.
- A device that can play none of a target's shared sizes keeps the first row that lists it there
  without `--share`, if there is one. Then the target's rows are taken from last to first, and each
  is dropped if its devices are all listed in other rows that remain.
- Sizes of equal area come in the order of the devices or groups that they were chosen for, with
  shared rows before kept ones.
- `--share` has no cap on what it gives up, since the table shows its cost.
- A target's sizes are printed largest first. Percentages are rounded up, so none shows as 0.
- Targets have the same outcome if they have the same sizes, in any order, and the same reasons for
  their unserved devices. Their rows come in the first one's order.
- A device's name has something visible, and no colon, comma, `=` or control character. Names have
  to differ by more than extra spaces, invisible characters or how an accent was typed.
