// A timeline of a farm drone's speed and nozzles, and the dose that they leave on the field.
import icons { Icon }
import ./views/map { FieldMap }

view Page() {
  <main class="app">
    <header class="top">
      <h1><Icon name={icons.drone}/>"Spray Pass Timeline"</h1>
    </header>
    <FieldMap/>
  </main>
}
