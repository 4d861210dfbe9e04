// The loop behind each animation.

// Calls `step` for every frame, with the seconds since the last one, until its task is stopped.
pub fn animate(step: fn(F64)) {
  var last_time = await Window.next_frame()
  loop {
    now = await Window.next_frame()

    // A hidden tab gets no frames, so a long gap counts as a short one.
    step(min(now - last_time, 250.0) / 1000.0)
    last_time = now
  }
}

// Someone who has asked for less motion gets each result at once, as a still picture.
pub fn wants_stillness() -> Bool { Window.matches_media("(prefers-reduced-motion: reduce)") }
