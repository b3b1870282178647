// A timeline of a farm drone's speed and nozzles, and the dose that they leave on the field.
import widgets/toasts
import widgets/tooltips
import ./views/header { Header }
import ./views/map { FieldMap }
import ./views/setup { Setup }
import ./views/timeline { Timeline }
import ./views/totals { Totals }

view Page() {
  <main class="app">
    <Header/>
    <Setup/>
    <FieldMap/>
    <Timeline/>
    <Totals/>
    <toasts.ToastList/>
    <tooltips.Tooltips/>
  </main>
}
