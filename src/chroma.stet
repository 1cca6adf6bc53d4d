// Video that shares its color between neighboring pixels can only be sized, cut or padded in whole
// steps of them.
import ./geometry { Area, Frame }

pub type Step = Int where 1 <= it <= 2

pub table Chroma | digits: Str | across: Step | down: Step {
  yuv420         | "420"       | 2            | 2
  yuv422         | "422"       | 2            | 1
  yuv444         | "444"       | 1            | 1
}

pub spec fn Chroma.divides(self, frame: Frame) -> Bool {
  frame.width % @across == 0 and frame.height % @down == 0
}

// An odd spare step goes to the right, or to the bottom.
pub fn Chroma.center(self, size: Frame, frame: Frame) -> Area {
  Area { left, top, .. } = frame.center(size)
  Area { left: left.round_down(@across), top: top.round_down(@down), size }
}
