// A held key's changes share one step of Undo, for as long as nothing else comes between them.
import ./saved

// The revision that the key's latest change gave, if it has made one since it was pressed.
var own_revision: Int? = none

// Does what a key asks for. A repeat adds to the step that its press began.
pub fn by_key(is_repeat: Bool, act: fn()) {
  if not is_repeat { @own_revision = none }
  before = saved.revision
  if @own_revision == before { saved.amend(act) } else { act() }
  if saved.revision != before { @own_revision = saved.revision }
}
