// What flying the plan does, with either set of switch times.
import storage
import ../rules/mission { Mission }
import ../rules/plan { Timing }
import ../rules/replay { Replay }
import ./editor

live uses_suggested = storage.slot("uses-suggested-times", false, shows_notice: false)

pub live timing: Timing = if @uses_suggested.value { :suggested } else { :drawn }
pub live as_drawn = Replay(Mission(editor.plan, :drawn))
pub live as_suggested = Replay(Mission(editor.plan, :suggested))
pub live replay = if @timing == :suggested { @as_suggested } else { @as_drawn }
pub live mission = @replay.end.mission

pub fn choose_timing(chosen: Timing) { @uses_suggested.set(chosen == :suggested) }
