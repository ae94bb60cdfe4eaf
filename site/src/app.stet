// A game in which the player steers a plant with light and spin, to retrieve drifting tools.
import icons { Icon }
import widgets/dialog
import widgets/toasts
import ./briefing { Advice, Briefing }
import ./controls { Controls }
import ./game
import ./game/shears
import ./game/sowing
import ./help { Help }
import ./keys
import ./missions { Missions }
import ./outcome { Outcome }
import ./presses
import ./pruning { Pruning }
import ./rules/logbook { Logbook }
import ./rules/planting { Planting }
import ./saved
import ./seeds { Sown, Tin }
import ./sound { Speaker }
import ./stage { Stage }

// These cover every handler, action and task. The plant follows the saved diary, and only the
// logbook's four changes can write that.
claim never uses Storage.set except [
  saved.replan,
  saved.record,
  saved.save_seed,
  saved.sow,
  sound.toggle,
]

claim never uses Logbook.record except [saved.record]
claim never uses Logbook.sow except [saved.sow]

// Only the Cut button cuts.
claim before saved.record(move, _, _) { move is :grow(_) or Planting.prune returned _ }
claim never uses Planting.prune except [pruning.CutButton]

// A plant that has begun to grow and hasn't finished is only pulled up if the player agrees.
claim before saved.sow(given_up, _, _, _, _) {
  Planting.is_under_way(given_up) returned false or dialog.confirm returned true
}

// A day is saved before it's shown, so until then even a finished plant looks unfinished.
claim before saved.sow(_, _, _, _, _) {
  sowing.is_showing_day returned false or dialog.confirm returned true
}

// A pod with no seed picked is only thrown away if the player agrees to leave it, or to pull up its
// plant before the last day has played.
claim before saved.sow(given_up, _, _, _, _) {
  Planting.has_unpicked_pod(given_up) returned false
    or Planting.is_under_way(given_up) returned true
    or dialog.confirm("Leave these seeds?") returned true
    or (sowing.is_showing_day returned true and dialog.confirm("Pull up this plant?") returned true)
}

// A tone is only played by way of `ring`, which heeds the mute switch.
claim never uses Speaker except [sound.ring]
claim never uses sound.play_tone except [Speaker]

with Speaker = sound.WebAudio {}

type Overlay = missions | seeds | help

var overlay: Overlay? = none

view Page() {
  <main class="station" on.mount={presses.drop_strays()} on.keydown={keys.press(event)}>
    <Stage/>
    <div class="console">
      <header>
        <h1>"A Seedling in Orbit"</h1>
        <button
          class="ghost icon small"
          aria-label={if sound.is_on { "Mute" } else { "Unmute" }}
          on.click={sound.toggle()}
        >
          <Icon name={if sound.is_on { icons.volume_2 } else { icons.volume_x }}/>
        </button>
      </header>
      <nav class="choices">
        <button on.click={@overlay = :missions}><Icon name={icons.orbit}/>"Missions"</button>
        <button on.click={@overlay = :seeds}><Icon name={icons.bean}/>"Seed tin"</button>
        <button on.click={@overlay = :help}><Icon name={icons.circle_question_mark}/>"Help"</button>
      </nav>
      <Briefing/>
      <Panel/>
      <Actions/>
      if not game.is_over { <Sown/> }
    </div>
    if @overlay == :missions { <Missions on.close={@overlay = none}/> }
    if @overlay == :seeds { <Tin on.close={@overlay = none}/> }
    if @overlay == :help { <Help on.close={@overlay = none}/> }
    <dialog.ConfirmDialog/>
    <toasts.ToastList/>
  </main>
}

view Panel() {
  if game.is_over {
    <Outcome/>
  } else {
    <Advice/>
    if shears.keep is some(keep) { <Pruning keep={keep}/> } else { <Controls/> }
  }
}

view Actions() {
  <div class="choices actions">
    <button class="ghost" aria-disabled={not shears.can_pick_up} on.click={shears.pick_up()}>
      <Icon name={icons.scissors}/>
      "Prune"
    </button>
    <button class="ghost" on.click={sowing.start_over()}>
      <Icon name={icons.rotate_ccw}/>
      "Start over"
    </button>
    <button class="ghost" aria-disabled={not game.can_watch} on.click={game.watch()}>
      <Icon name={icons.play}/>
      "Show me"
    </button>
  </div>
}
