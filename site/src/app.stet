// A timeline of a farm drone's speed and nozzles, and the dose that they leave on the field.
import browser
import widgets/shortcuts
import widgets/toasts
import widgets/tooltips
import ./state/commands
import ./state/fingers
import ./views/header { Header }
import ./views/map { FieldMap }
import ./views/setup { Setup }
import ./views/timeline { Timeline }
import ./views/totals { Totals }

var listener = shortcuts.Listener()

view Page() {
  <main class="app" on.mount={fingers.watch(element)} on.keydown={press_key(event)}>
    <Header/>
    <Setup/>
    <FieldMap/>
    <Timeline/>
    <Totals/>
    <toasts.ToastList/>
    <tooltips.Tooltips/>
  </main>
}

fn press_key(event: KeyEvent) {
  // A button that has the focus keeps the keys that press it.
  if event.key is " " | "Enter" and document.active_element?.matches("button") == true { return }
  if @listener.press(event, commands.available) is some(action) { commands.run(action) }
}
