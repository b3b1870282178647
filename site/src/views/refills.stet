// The places to resume after each refill: in a list, on the map and on the timeline.
import ../rules/amount { Amount }
import ../rules/refills { Refill, is_one_tank_enough }
import ../state/playback
import ../state/results
import ../state/trials
import ./map_handles { Pin }
import ./trial { TrialBadge }
import ./words { clock, meters, place }

pub view RefillList() {
  <section class="refills">
    <h2>"Refills"<TrialBadge/></h2>
    if results.refills.is_empty() {
      <p class="muted">
        if is_one_tank_enough(results.mission) {
          "One tank is enough for this flight."
        } else {
          "The tank runs dry with too little of a burst left to resume, so that part gets no spray."
        }
      </p>
    }
    <ol>
      for i, refill in results.refills key i {
        <li>
          <span class="flag">{i + 1}</span>
          <div>
            <button class="link" on.click={playback.seek(refill.resume_tick)}>
              "Resume at {clock(refill.resume_tick)}"
            </button>
            <TrialBadge words="For the trial"/>
            <Directions refill={refill}/>
          </div>
        </li>
      }
    </ol>
    if results.timing == :drawn and not results.refills.is_empty() {
      <p class="muted caution">
        "These are for the times as drawn. To fly the list of switches, use the marks under Suggested."
      </p>
    }
    if not results.dry_stretches.is_empty() { <DryStretches/> }
  </section>
}

view DryStretches() {
  live flight = results.mission.flight

  <div class="dry">
    <h3 class="warning">"Missed along the path, as the tank ran dry"</h3>
    <ul>
      for i, dry in results.dry_stretches key i {
        (from, to) = (@flight.along_at(dry.ticks.from), @flight.along_at(dry.ticks.to))
        <li>"{dry.side.label} nozzle: dry from {Amount.units(from)} to {meters(to)}"</li>
      }
    </ul>
  </div>
}

view Directions(refill: Refill) {
  run_up = meters(refill.restart.along - refill.resume.along)

  <p>
    "Switch on {refill.nozzles()} {meters(refill.resume.along)} along the path, at "
    <span class="place">"{place(refill.resume.point())}."</span>
    " The spray starts {run_up} further on."
  </p>
}

fn flag_text(i: Int) -> Text {
  if trials.is_on { "{i + 1} (trial)" } else { "{i + 1}" }
}

pub view MapFlags() {
  for i, refill in results.refills key i {
    <Pin at={refill.resume.point()}><span class="flag on-map">"Resume {flag_text(i)}"</span></Pin>
  }
}

pub view TimelineFlags() {
  for i, refill in results.refills key i {
    <div class="resume-line" style.left="{playback.axis.place_of_tick(refill.resume_tick)}%">
      <span class="flag">{flag_text(i)}</span>
    </div>
  }
}
