// After a move, the layers take a few frames to reach their places, which shows what was carried.
// Only the picture lags, so keys needn't wait for it.
import ./stack { Stack }

pub const frame_time = 35ms
const frames = 6

pub type Glide { pub readonly from: Stack, frames_left: Int }

pub fn Glide.new(from: Stack) -> Glide { Glide { from, frames_left: frames - 1 } }

// Returns none once the layers have arrived.
pub fn Glide.next(self) -> Glide? {
  if @frames_left == 1 { none } else { Glide { ..self, frames_left: @frames_left - 1 } }
}

// Where to draw something that's on its way from one column to another.
pub fn Glide.column(self, start: Int, end: Int) -> Int {
  end + (start - end) * @frames_left / frames
}
