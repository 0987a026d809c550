// Tells a search that's stuck, or lost in recursion, from one that's writing a long text.
import ./frame { Place }

// An outer frame is one whose place has no recursion.
pub data Progress {
  outer_frames: Int = 0,
  most_outer_frames: Int = 0,
  recursive_slots_met: Int = 0,
}

pub fn Progress.enter(edit self, place: Place) {
  if place.slot.is_recursive { @recursive_slots_met += 1 }
  if place.recursion == 0 { @outer_frames += 1 }
  @most_outer_frames = max(@most_outer_frames, @outer_frames)
}

pub fn Progress.abandon(edit self, place: Place) {
  if place.recursion == 0 { @outer_frames -= 1 }
}

// A text that grows at least this fast is coming along well, and keeps all the steps for itself.
const max_steps_per_outer_frame = 100

// Returns whether the text has hardly grown, in the steps since `before`.
pub fn Progress.is_stalled(self, before: Progress, steps: Int) -> Bool {
  steps > (@most_outer_frames - before.most_outer_frames) * max_steps_per_outer_frame
}

// Returns whether recursion has held the search up, in those steps.
pub fn Progress.is_held_up(self, before: Progress, steps: Int) -> Bool {
  @recursive_slots_met > before.recursive_slots_met and @is_stalled(before, steps)
}
