// The camera rides on a trail of fingers, as on a rail. Its place is a count of hands and not a
// magnification, so nothing overflows or blurs however deep it goes.
import ./maze { Finger }

// At a depth of 2.5, the camera is halfway into the hand on the rail's third finger.
pub type Camera { pub readonly rail: List<Finger>, pub readonly depth: F64 }

pub fn Camera.new(trail: [Finger]) -> Camera { Camera { rail: trail, depth: F64(trail.size) } }

// The depth of the last hand that the camera has fully entered.
pub fn Camera.level(self) -> Int { @depth.floor().to_int_clamped(0, @rail.size) }

// The depth at which the rail and this trail part.
fn Camera.fork(self, trail: [Finger]) -> F64 {
  var shared = 0
  while shared < min(@rail.size, trail.size) and @rail[shared] == trail[shared] { shared += 1 }
  F64(shared)
}

// How far it is to the end of a trail, first out to the fork and then in.
pub fn Camera.distance_to(self, trail: [Finger]) -> F64 {
  turn = min(@depth, @fork(trail))
  (@depth - turn) + (F64(trail.size) - turn)
}

pub fn Camera.is_at(self, trail: [Finger]) -> Bool { @distance_to(trail) == 0.0 }

// Flies toward the end of a trail for a moment. It's quick when that's far off, and lands gently.
pub fn Camera.fly(edit self, trail: [Finger], seconds: F64) {
  distance = @distance_to(trail)
  step = (0.08 + 2.2 * max(distance.sqrt(), distance)) * seconds
  fork = @fork(trail)
  if @depth > fork {
    @depth = max(@depth - step, fork)
  } else {
    @rail = trail
    @depth = min(@depth + step, F64(trail.size))
  }
}

// Slides in or out by hand, stopping at the next whole hand. Going in from one, it takes `aim`.
pub fn Camera.slide(edit self, levels: F64, aim: Finger) {
  if levels <= 0.0 {
    @depth = max(@depth + levels, max(@depth.ceil() - 1.0, 0.0))
    return
  }

  if @depth == @depth.floor() { @rail = @rail[..@level()] + [aim] }
  @depth = min(@depth + levels, @depth.floor() + 1.0)
}
