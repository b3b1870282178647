// The sliders for the margins, which sit below the cards that show what they cost.
import ../rules/settings { Setting }
import ./setup { Slider }
import ./trial { TrialButton }

pub view MarginSetup() {
  <section class="margins">
    <h2>"Margins, either way"</h2>
    for setting in [Setting.speed_margin, :turn_margin, :lag_margin] { <Slider setting={setting}/> }
    <TrialButton/>
  </section>
}
