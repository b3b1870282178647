// The notice for each saved plan that couldn't be read.
import ../state/unread_plans

pub view UnreadPlans() {
  <div class="notices" role="alert">
    for text in unread_plans.texts {
      <div class="unread alert warning">
        <p>
          <strong>"The saved plan couldn't be read."</strong>
          " You can keep its text as a file, until you dismiss this."
        </p>
        <button class="small" on.click={unread_plans.download(text)}>"Download its text"</button>
        <button class="ghost small" on.click={unread_plans.dismiss(text)}>"Dismiss"</button>
      </div>
    }
  </div>
}
