// A game in which the player steers a plant with light and spin, to retrieve drifting tools.
import icons { Icon }
import widgets/dialog
import ./briefing { Advice, Briefing }
import ./controls { Controls }
import ./game
import ./help { Help }
import ./keys
import ./missions { Missions }
import ./outcome { Outcome }
import ./pruning { Pruning }
import ./seeds { Sown, Tin }
import ./sound
import ./stage { Stage }

type Overlay = missions | seeds | help

var overlay: Overlay? = none

view Page() {
  <main class="station" on.keydown={keys.press(event)}>
    <Stage/>
    <div class="console">
      <header>
        <h1>"A Seedling in Orbit"</h1>
        <button
          class="ghost icon small"
          aria-label={if sound.is_on { "Mute" } else { "Unmute" }}
          on.click={sound.toggle()}
        >
          <Icon name={if sound.is_on { icons.volume_2 } else { icons.volume_x }}/>
        </button>
      </header>
      <nav class="choices">
        <button on.click={@overlay = :missions}><Icon name={icons.orbit}/>"Missions"</button>
        <button on.click={@overlay = :seeds}><Icon name={icons.bean}/>"Seed tin"</button>
        <button on.click={@overlay = :help}><Icon name={icons.circle_question_mark}/>"Help"</button>
      </nav>
      <Briefing/>
      <Panel/>
      <Actions/>
      if not game.is_over { <Sown/> }
    </div>
    if @overlay == :missions { <Missions on.close={@overlay = none}/> }
    if @overlay == :seeds { <Tin on.close={@overlay = none}/> }
    if @overlay == :help { <Help on.close={@overlay = none}/> }
    <dialog.ConfirmDialog/>
  </main>
}

view Panel() {
  if game.is_over {
    <Outcome/>
  } else {
    <Advice/>
    if game.shears is some(keep) { <Pruning keep={keep}/> } else { <Controls/> }
  }
}

view Actions() {
  <div class="choices actions">
    <button class="ghost" aria-disabled={not game.can_prune} on.click={game.pick_up_shears()}>
      <Icon name={icons.scissors}/>
      "Prune"
    </button>
    <button class="ghost" on.click={game.start_over()}>
      <Icon name={icons.rotate_ccw}/>
      "Start over"
    </button>
    <button class="ghost" aria-disabled={not game.can_watch} on.click={game.watch()}>
      <Icon name={icons.play}/>
      "Show me"
    </button>
  </div>
}
