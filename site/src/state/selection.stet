// The part of the plan that's selected.
import ../rules/parts { Part }

// Whatever might renumber the parts of the plan clears this.
pub var part: Part? = none

pub fn select(chosen: Part?) { @part = chosen }
