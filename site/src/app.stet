import icons { Icon }
import ./briefing { Advice, Briefing }
import ./controls { Controls }
import ./game
import ./pruning { Pruning }
import ./stage { Stage }

view Page() {
  <main class="station dark">
    <Stage/>
    <div class="console">
      <header><h1>"A Seedling in Orbit"</h1></header>
      <Briefing/>
      <Advice/>
      if game.shears is some(keep) {
        <Pruning keep={keep}/>
      } else {
        <Controls/>
      }
      <div class="choices">
        <button aria-disabled={not game.can_prune} on.click={game.pick_up_shears()}>
          <Icon name={icons.scissors}/>
          "Prune"
        </button>
      </div>
    </div>
  </main>
}
