// The filter that an encoder needs to make a size from the source.
import ./fit { Fit }
import ./geometry { Area, Frame, Offset, PixelShape }

// An encoder applies these parts in order.
pub data Filter { crop: Crop?, scale: Frame?, pad: Padding?, pixel: PixelShape }

// The part of the source that's kept. If its width or its height isn't whole steps, an encoder
// would round it down, so it's written with `:exact=1`.
pub data Crop { kept: Area, has_partial_step: Bool }

// A frame, and the picture's place in it.
pub data Padding { frame: Frame, left: Offset, top: Offset }

pub fn Filter.of(fit: Fit) -> Filter {
  claim result.makes(fit)

  // A crop is marked just if an encoder would otherwise round it.
  claim if result.crop is some(crop) {
    crop.has_partial_step != fit.source.chroma.divides(crop.kept.size)
  }

  // No part is there that would do nothing.
  claim if result.crop is some(crop) { crop.kept.size != fit.source.frame }
  claim if result.scale is some(size) { size != fit.kept.size }
  claim if result.pad is some(padding) { padding.frame != fit.picture.size }

  Fit { source, frame, pixel, kept, picture, .. } = fit
  has_partial_step =
    kept.size.width % source.chroma.across != 0 or kept.size.height % source.chroma.down != 0
  padding = Padding { frame, left: picture.left, top: picture.top }
  Filter {
    crop: if kept.size == source.frame { none } else { Crop { kept, has_partial_step } },
    scale: if picture.size == kept.size { none } else { picture.size },
    pad: if frame == picture.size { none } else { padding },
    pixel,
  }
}

// Whether the filter, applied to the source, gives the fit's crop, size, bars and pixel shape.
spec fn Filter.makes(self, fit: Fit) -> Bool {
  kept = @crop?.kept else Area { size: fit.source.frame }
  size = @scale else kept.size
  padding = @pad else Padding { frame: size, left: 0, top: 0 }
  kept == fit.kept
    and padding.frame == fit.frame
    and fit.picture == Area { left: padding.left, top: padding.top, size }
    and @pixel == fit.pixel
}

// Unless it's told otherwise, an encoder rounds a pixel's shape to terms no larger than this.
const default_max_term = 100

pub Filter is Shown {
  fn text(self) -> Text {
    var text = ""
    if @crop is some(Crop { kept: Area { left, top, size }, has_partial_step }) {
      mark = if has_partial_step { ":exact=1" } else { "" }
      text.add("crop={size.width}:{size.height}:{left}:{top}{mark},")
    }

    if @scale is some(size) { text.add("scale={size.width}:{size.height},") }
    if @pad is some(Padding { frame, left, top }) {
      text.add("pad={frame.width}:{frame.height}:{left}:{top},")
    }

    text.add("setsar={@pixel.numerator}/{@pixel.denominator}")
    if max(@pixel.numerator, @pixel.denominator) > default_max_term {
      text.add(":max={geometry.max_pixels}")
    }

    text
  }
}
