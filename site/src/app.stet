import ./controls { Controls }
import ./stage { Stage }

view Page() {
  <main class="station dark">
    <Stage/>
    <div class="console">
      <h1>"A Seedling in Orbit"</h1>
      <Controls/>
    </div>
  </main>
}
