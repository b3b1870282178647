// What flying the plan does.
import ../rules/mission { Mission }
import ../rules/replay { Replay }
import ./editor

pub live replay = Replay(Mission(editor.plan, :drawn))
pub live now = @replay.end
