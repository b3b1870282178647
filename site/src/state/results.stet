// What flying the plan does, with either set of switch times.
import storage
import ../rules/coverage { coverage_of }
import ../rules/dry_stretches { dry_stretches_of }
import ../rules/ledger { Ledger }
import ../rules/mission { Mission }
import ../rules/plan { Timing }
import ../rules/refills { refills_of }
import ../rules/replay { Replay }
import ../rules/risk { is_at_risk }
import ../rules/run { Run }
import ../rules/spray { Side }
import ../rules/traces { buffer_hits }
import ../rules/trial { tried }
import ./editor
import ./saved
import ./trials

live uses_suggested = storage.slot("uses-suggested-times", false, shows_notice: false)

pub live timing: Timing = if @uses_suggested.value { :suggested } else { :drawn }

// Only the flight that's on the map follows a drag. The other waits for its end, to save time.
live drawn_plan = if @timing == :drawn { editor.plan } else { saved.plan }
live suggested_plan = if @timing == :suggested { editor.plan } else { saved.plan }

live drawn_mission = Mission(@drawn_plan, :drawn)
pub live suggested_mission = Mission(@suggested_plan, :suggested)

// A trial changes how those are flown, and not their switches.
pub live as_drawn = Replay(tried(@drawn_mission, trials.current))
pub live as_suggested = Replay(tried(@suggested_mission, trials.current))

// What the margins cost is shown against this. It's only flown if there are any.
live plain_plan = @suggested_plan.without_margins()
live plain_coverage = coverage_of(Replay(Mission(@plain_plan, :suggested)).end)

pub live without_margins = if @suggested_plan.margins.are_zero() or trials.is_on {
  none
} else {
  some(@plain_coverage)
}

pub live replay = if @timing == :suggested { @as_suggested } else { @as_drawn }
pub live mission = @replay.end.mission
pub live refills = refills_of(@replay.end)
pub live dry_stretches = dry_stretches_of(@replay.end)

// For each side, the ticks at which spray as drawn reaches a buffer. The suggested times have none.
pub live drawn_hits = Side.all.map(side => buffer_hits(@as_drawn.end, side))
live does_drawn_cross = @drawn_hits.any(hits => not hits.is_empty())

// With no margins, the range has only the flight that's shown.
live is_drawn_at_risk = not @drawn_plan.margins.are_zero() and is_at_risk(@drawn_mission)

// The worst that a whole flight does to the buffers.
pub type Verdict = no_buffers | wet(microliters: Int) | crossed | at_risk | dry

pub live drawn_verdict = verdict_on(@as_drawn.end)
pub live suggested_verdict = verdict_on(@as_suggested.end)
pub live verdict = if @timing == :suggested { @suggested_verdict } else { @drawn_verdict }

// The risk is slow to work out, so it's only asked for if there's nothing worse.
fn verdict_on(end: Run) -> Verdict {
  if end.mission.plan.strips.is_empty() { return :no_buffers }
  in_buffers = Ledger(end).in_buffers
  if in_buffers > 0 { return :wet(in_buffers) }
  if end.mission.timing == :suggested { return :dry }
  if @does_drawn_cross { return :crossed }
  if @is_drawn_at_risk { :at_risk } else { :dry }
}

pub fn choose_timing(chosen: Timing) { @uses_suggested.set(chosen == :suggested) }
