# Notes

## Open questions about the spec
None.

## Rules that must always hold
1. Every size meets all the limits of the devices listed for it.
2. A size is called exact only if its displayed shape equals the source's, as a fraction.
3. No picture is enlarged, anywhere. That counts stored pixels along each side, so a 720x480 film
   with 32:27 pixels is at most 720x405 in square pixels, and never 853x480.
4. No crop cuts into the protected area.
5. No picture is squashed or stretched by more than half a step, in its width or else its height.
6. Unless sizes are shared, a device gets an exact size if there is one near the target, and
   otherwise the smallest compromise. Only more lines, in the other kind of pixel, can outweigh that.
7. Every frame side, cut and bar is whole steps.
8. A row's filter, applied to the source, gives just that row's size, pixel shape, crop and bars.
   Its crop ends with `:exact=1` just if the width or the height that it keeps isn't whole steps.
9. `--cut-from` only places a cut. With or without it, each row has the same size, pixel shape, total
   cut, bars, distortion and devices, and the exit code is the same.
10. A device that's served at a target without `--share` is served there with it, and every shared
    row is some device's only size at that target.
11. No target lists a size twice, and targets with the same outcome share rows. Sizes with the same
    frame, pixel shape, crop and bars are one size, and always read the same.

## Other rules
Which frames are near a target:
- Targets, `max` and the slack all count stored pixels. The slack is measured from the ideal size,
  the largest of the right shape that fits both the target and the source, so a target above the
  source gets the source's size.
- Sizes are sought as if each device's `mod` also demanded the step. A side may round down to a
  multiple that's beyond the slack, even if the one above would fit, and the other side may then
  shrink by as large a share. A `max` that's within the slack is rounded down in the same way. One
  that's beyond it takes no size lower, so the device has no size of its own in that box, unless
  rounding down meets it.
- A frame may pass the ideal size, up to the next multiple, but never the target. With bars, it may
  be larger than the source.
- `65535x720` is a target of any width, as `720p` is. If a device is then tried in a box of its own
  width too, the reason is "its limits allow no size" only if that's true of both boxes.

Which size is chosen:
- The smallest compromise is the frame nearest in shape that an allowed method suits, and the larger
  of two as near. `--allow`'s order only chooses among the methods for that frame. If none suits a
  frame, but it's within half a step, it's used as `rounding`, except with `--allow none`.
- Sizes are sought in square pixels, and in the source's own if the device takes them. The nearer
  shape wins, unless its kind of pixel loses more lines than the slack allows and the other size's
  picture does have more lines. Columns don't count, so 656x480 can beat 864x480.
- A new pixel shape is the nearest fraction that the device takes. Its size isn't exact, even if it
  restores the displayed shape.

Crops and bars:
- A crop or bars are on one pair of sides, so a 1918x1078 film can't be had in a 1920x1080 frame.
- A pair's total is its true amount, rounded to the nearest step. A tie keeps more picture, unless
  the step is 2 and that would enlarge it. A crop whose true amount would enlarge the picture is
  refused, however it rounds.
- Bars are centered, with an odd step at the right or the bottom, and so is a cut that `--cut-from`
  doesn't place. Any cut then moves aside by the fewest whole steps that clear the protected area,
  with no warning, even if that leaves nothing cut from the side that `--cut-from` names. If it
  can't clear it, cropping doesn't suit that frame.

With `--share`:
- The devices that have a size of their own are taken in order, and each joins the first group that
  still has a size with it, however much that gives up. A group is solved as one device, with its
  members' common multiple and common `max`, at a target of any width too. A device that can play
  none of the groups' sizes keeps the first row that lists it without `--share`, if there is one.
  Then the target's rows are taken from last to first, and each is dropped if its devices are all
  listed in other rows that remain.

The table and its names:
- Sizes are ordered by area. Those of equal area come in the order of the devices or groups that
  they were chosen for, with shared rows before kept ones.
- Targets have the same outcome if they have the same sizes, in any order, and leave the same
  devices unserved for the same reasons. Their rows come in the first one's order.
- Percentages are rounded up, so none shows as 0. Which shape a new pixel is nearer to goes by the
  percentages before rounding, even if the device doesn't take that shape, and a tie goes to 1:1.
- A device's name has something visible, and no colon, comma, `=` or control character. Names have
  to differ by more than extra spaces, invisible characters or how an accent was typed.
