// Why each suggested switch is sent when it is. No proof of the list depends on this.
import ./mission { Mission }
import ./promises { are_as_drawn }
import ./scene { Scene }
import ./schedule { drawn_commands, safe_commands }
import ./spans { Span }
import ./spray { Side }
import ./valve { is_spraying }

pub table Reason | label: Str {
  lag            | "Valve lag"
  buffer         | "Lag and buffer"
  too_soon       | "As soon as it can"
  margin         | "Margin"
  pause          | "Pause for a buffer"
}

// `drawn` is the tick at which a switch was drawn. One that's added to cross a buffer has none.
pub data Explanation { drawn: Int?, reason: Reason }

// Explains one nozzle's switches. Each keeps the drawn time and the reason that it has with no
// shortest pause, unless it has to wait for that.
pub type Explainer {
  pub readonly mission: read Mission,
  pub readonly side: Side,
  bursts: List<Span>,
  // The commands that would be suggested if the plan had no margins, and no shortest pause.
  without_margins: List<Span>,
}
  claim @mission.timing == :suggested
  claim are_as_drawn(@bursts, @side, @mission.plan, @mission.longest)

pub fn Explainer.new(mission: Mission, side: Side) -> Explainer {
  proved require mission.timing == :suggested

  Explainer {
    mission,
    side,
    bursts: drawn_commands(side, mission.plan, mission.longest),
    without_margins: unspaced_without_margins(mission, side),
  }
}

fn unspaced_without_margins(mission: Mission, side: Side) -> List<Span> {
  require mission.timing == :suggested

  if mission.plan.margins.are_zero() { return mission.unspaced(side) }
  plain = mission.plan.without_margins()
  safe_commands(side, Scene(plain, mission.land), mission.longest)
}

pub fn Explainer.explain_on(self, sent: Int) -> Explanation {
  proved require @mission.unspaced(@side).any(it => it.has(sent))

  piece = @piece_at(sent)
  is_first = @commands_within(piece.burst).first() == piece.command
  Explanation {
    drawn: if is_first { piece.burst.from } else { none },
    reason: @reason_for_on(sent, piece),
  }
}

pub fn Explainer.explain_off(self, sent: Int) -> Explanation {
  proved require @mission.unspaced(@side).any(it => it.has(sent - 1))

  piece = @piece_at(sent - 1)
  is_last = @commands_within(piece.burst).last() == piece.command
  Explanation {
    drawn: if is_last { piece.burst.to } else { none },
    reason: @reason_for_off(sent, piece),
  }
}

fn Explainer.reason_for_on(self, sent: Int, piece: Piece) -> Reason {
  if sent != piece.command.from { return :pause }
  if not @without_margins.any(it => it.from == sent) { return :margin }
  starts = sent + @mission.plan.lag.opening
  if starts == piece.burst.from { return :lag }
  if @is_held_off(starts - 1) { :buffer } else { :too_soon }
}

fn Explainer.reason_for_off(self, sent: Int, piece: Piece) -> Reason {
  if not @without_margins.any(it => it.to == sent) { return :margin }
  if sent + @mission.plan.lag.closing == piece.burst.to { :lag } else { :buffer }
}

// Whether the nozzle would be held off at a tick for the sake of a buffer, even with no margins.
fn Explainer.is_held_off(self, tick: Int) -> Bool {
  @mission.scene().endangers(@mission.flight.poses[tick], @side, @mission.plan.wind, :guarded)
}

// One of the commands with no shortest pause, and the drawn burst that it sprays in.
data Piece { command: Span, burst: Span }

fn Explainer.piece_at(self, tick: Int) -> Piece {
  proved require @mission.unspaced(@side).any(it => it.has(tick))

  command = @mission.unspaced(@side).first_where(it => it.has(tick))
    else panic("a command starts and ends within a piece")
  starts = command.from + @mission.plan.lag.opening

  // The command sprays at that tick.
  prove is_spraying(@mission.unspaced(@side), @mission.plan.lag, starts)

  // So the search can't fail.
  prove @bursts.any(it => it.has(starts))
  burst = @bursts.first_where(it => it.has(starts)) else panic("spray starts within a burst")
  Piece { command, burst }
}

fn Explainer.commands_within(self, burst: Span) -> List<Span> {
  @mission.unspaced(@side).filter(command => burst.has(command.from + @mission.plan.lag.opening))
}
