// The steps of each `--chroma`, for the tests. These are from the requirements, and not from the
// program's own table, so that a slip in that table fails a test.
import ./chroma { Chroma }

pub fn step_across(chroma: Chroma) -> Int {
  if chroma is :yuv444 { 1 } else { 2 }
}

pub fn step_down(chroma: Chroma) -> Int {
  if chroma is :yuv420 { 2 } else { 1 }
}

// Returns the least length that's a multiple of both a device's `mod` and a step of 1 or 2.
pub fn with_step(mod: Int, step: Int) -> Int {
  if mod % step == 0 { mod } else { mod * step }
}
