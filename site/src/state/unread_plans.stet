// Saved plans that couldn't be read. Their texts are kept aside until she dismisses them, since her
// next change replaces the saved plan.
import browser
import json { Json }
import storage
import ../rules/plan { Plan }
import ./saved { plan_key }

data Unread { texts: List<Text> = [] }
Unread is Json

live store = storage.slot("unread-plans", Unread {})
live other_tabs = storage.watch(plan_key, on.outside_change: keep_if_unreadable())

pub live texts = @store.value.texts

task check_saved_plan { keep_if_unreadable() }

fn keep_if_unreadable() {
  text = Storage.get(:local, plan_key) else return
  if json.try_decode<Plan>(text) is none {
    @store.change(kept => if not kept.texts.has(text) { kept.texts.push(text) })
  }
}

pub fn download(text: Text) { Files.download(File([text], "unread-spray-plan.json")) }

pub fn dismiss(text: Text) {
  // If it stayed in the plan's place, it would be found again at the next visit. The plan's slot
  // can't replace it, since that doesn't save a value that it already has.
  _ = Storage.set_if_unchanged(:local, plan_key, text, json.encode(saved.plan))
  @store.change(kept => kept.texts.retain(other => other != text))
}
