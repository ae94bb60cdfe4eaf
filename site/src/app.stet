import ./briefing { Advice, Briefing }
import ./controls { Controls }
import ./stage { Stage }

view Page() {
  <main class="station dark">
    <Stage/>
    <div class="console">
      <header><h1>"A Seedling in Orbit"</h1></header>
      <Briefing/>
      <Advice/>
      <Controls/>
    </div>
  </main>
}
