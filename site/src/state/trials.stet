// The other conditions that are being tried. They're no part of the plan, so they aren't saved or
// undone.
import ../rules/trial { Dial, Trial }
import ./editor

live range = editor.plan.range()

pub var current: Trial? = none
pub live is_on = @current is not none

pub fn begin() { @current = Trial(@range) }

pub fn end() { @current = none }

pub fn turn(dial: Dial, steps: Int) {
  if edit @current is some(trial) { trial.turn(dial, steps) }
}

task end_with_its_range {
  restart on @range

  if @current?.range != @range { end() }
}
