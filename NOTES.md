# Notes

## Open questions about the spec
- **What counts as enlarging a picture whose pixels aren't square?** We count stored pixels, along
  each side. So a 720x480 film with 32:27 pixels is at most 720x405 in square pixels, and never
  853x480. We also read the spec's last sentence as forbidding all enlargement, and not only inside
  the protected area.
- **What's protected if the engineer names no area?** We protect the whole picture, so nothing is
  cropped until they say what may go.
- **How near must a size be to its target?** We never go over it, and by default go up to 5% under
  it for a better shape.
- **Is a size exact if a new pixel shape restores its displayed shape?** The spec lists that among
  the compromises, so we don't call it exact.
- **How much may `--share` give up?** There's no limit, so `mod=16` and `mod=15` share 480x240, with
  11% bars, for a 16:9 film at 360p. It could keep devices apart when sharing passes the slack.
- **May bars go on all four sides?** We say no, so a 1918x1078 film can't be had in a 1920x1080
  frame, and a device that takes only that frame is unserved. A bar on each side would serve it.
- **Do columns matter when choosing between two kinds of pixel?** Only lines do, so at 480p a
  1440x1060 film with 4:3 pixels gets 656x480 and not 864x480, for a shape that's 0.03% nearer. The
  slack could cover columns too.

## Rules that must always hold
1. Every size meets all the limits of the devices listed for it.
2. A size is called exact only if its displayed shape equals the source's, as a fraction.
3. No picture is enlarged.
4. No crop cuts into the protected area.
5. No picture is squashed or stretched by more than half a pixel.
6. Unless sizes are shared, a device gets an exact size if there is one near the target, and
   otherwise the smallest compromise. Only more lines, in the other kind of pixel, can outweigh that.

## Other rules
- Targets, `max` and the slack all count stored pixels, and the slack is measured from the ideal
  size: the largest of the right shape that fits both the target and the source.
- So a target above the source gets the source's size. Targets with the same outcome share rows.
- A side may round down to a multiple that's beyond the slack, even if the one above would fit, and
  the other side may then shrink by as large a share. With `--share`, that's the multiple that the
  devices have in common.
- A frame may pass the ideal size, up to the next multiple, but never the target. With bars, it may
  be larger than the source.
- A device's `max` is rounded down to a multiple in the same way, if it's within the slack. One
  that's beyond it takes no size lower, so the device is unserved there unless rounding down meets
  it.
- The smallest compromise is the frame nearest in shape that an allowed method suits, and the larger
  of two as near. `--allow`'s order only chooses among the methods for that frame.
- If no allowed method suits a frame, but it's within half a pixel, it's used as `rounding`. Only
  `--allow none` rules that out.
- Sizes are sought in square pixels, and in the source's own if the device takes them. The nearer
  shape wins, unless its kind of pixel loses more lines than the slack allows and the other size's
  picture does have more lines.
- A new pixel shape is the nearest fraction that the device takes. It's refused if the picture would
  be more than half a pixel out.
- Crops and bars are whole pixels, on one pair of sides, and may be odd. They're centered, with an
  odd pixel at the right or the bottom, and a crop moves aside only to clear the protected area.
- `--share` takes the devices in order, and puts each with the first group that still has a size. So
  it may not find the fewest sizes. A device with no size of its own joins no group.
- A target's sizes are printed largest first. Percentages are rounded up, so none shows as 0.
- A device's name has something visible, and no colon, comma, `=` or control character. Names have
  to differ by more than extra spaces, invisible characters or how an accent was typed.
