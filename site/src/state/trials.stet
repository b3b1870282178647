// The other conditions that are being tried. They're no part of the plan, so they aren't saved or
// undone.
import ../rules/trial { Dial, Trial }
import ./editor
import ./saved

live range = saved.plan.range()

var picked: Trial? = none

// A slider that's still held may yet go back, so until it's let go it only hides the trial.
pub live current = if @picked?.range == editor.plan.range() { @picked } else { none }
pub live is_on = @current is not none

pub fn begin() { @picked = Trial(@range) }

pub fn end() { @picked = none }

pub fn turn(dial: Dial, steps: Int) {
  if edit @picked is some(trial) { trial.turn(dial, steps) }
}

task end_with_its_range {
  restart on @range

  if @picked?.range != @range { end() }
}
