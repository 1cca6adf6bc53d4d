# Notes

## Open questions about the spec
- **What counts as enlarging a picture whose pixels aren't square?** We count stored pixels, along
  each side. So a 720x480 film with 32:27 pixels is at most 720x405 in square pixels, and never
  853x480. We also read the spec's last sentence as forbidding all enlargement, and not only inside
  the protected area.
- **What's protected if the engineer names no area?** We protect the whole picture, so nothing is
  cropped until they say what may go.
- **How near must a size be to its target?** We never go over it, and by default go up to 5% under
  it for a better shape.
- **Is a size exact if a new pixel shape restores its displayed shape?** The spec lists that among
  the compromises, so we don't call it exact.

## Rules that must always hold
1. Every size meets all the limits of the devices listed for it.
2. A size is called exact only if its displayed shape equals the source's, as a fraction.
3. No picture is enlarged.
4. No crop cuts into the protected area.
5. No picture is squashed or stretched by more than half a pixel.
6. An exact size near the target is never missed, and otherwise the compromise is the smallest.
