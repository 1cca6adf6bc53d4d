// A size as the tests see it, whether it came from the program, a slow model or a printed row.
import ./device { Demands, Device }
import ./fit { Compromise, Fit }
import ./geometry { Area, Frame }
import ./ratio { Ratio }

pub data Answer { frame: Frame, pixel: Ratio, kept: Area, picture: Area, compromise: Compromise }

pub fn Answer.of(fit: Fit) -> Answer {
  Answer {
    frame: fit.frame,
    pixel: fit.pixel,
    kept: fit.kept,
    picture: fit.picture,
    compromise: fit.compromise,
  }
}

// This is from the requirements, and doesn't call the program's own test.
pub fn can_play(device: Device, answer: Answer) -> Bool {
  Answer { frame, pixel, .. } = answer
  Demands { width_mod, height_mod, max_frame, max_pixel_term } = device.demands
  frame.width % width_mod == 0
    and frame.height % height_mod == 0
    and frame.width <= max_frame.width
    and frame.height <= max_frame.height
    and max(pixel.numerator, pixel.denominator) <= max_pixel_term
}
