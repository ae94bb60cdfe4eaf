// How to play, and the keys.
import widgets/shortcuts
import ./keys
import ./parts/roomy_dialog { RoomyDialog }

pub view Help(on.close) {
  <RoomyDialog title="How to play" on.close={on.close()}>
    <div class="help">
      <div>
        <h3>"Steer"</h3>
        <p>
          "The green stem turns toward the " <span class="lit">"lamp"</span>
          ", and more where it's near. " <span class="pull">"Spin"</span>
          " pulls outward, so the stem turns toward the hub, and more near the rim. "
          "Left alone, it straightens. The dotted line shows where your settings will take it."
        </p>
        <h3>"Plan"</h3>
        <p>
          "A loop takes several days, so add up to six, and pick each in turn to set it. "
          "The tray numbers each day's growth, and marks a coming catch in gold. Planning uses no water. "
          "Grow a day grows the first, and Grow the plan grows them all, unless you stop it."
        </p>
        <h3>"Harden"</h3>
        <p>
          "Each day the oldest green stem turns brown, and never bends again. "
          "You can prune a mistake, but you don't get the days back."
        </p>
        <h3>"Retrieve"</h3>
        <p>
          "Tools float just above the stem. You get one when its whole handle is inside a loop, "
          "or inside a hook whose mouth is too narrow for it to slip out. "
          "Get them all within par for three stars, and before the water runs out."
        </p>
        <h3>"Breed"</h3>
        <p>
          "Save a seed from each plant that does its job. "
          "One that feels the light or the pull more, or that straightens less, makes tighter loops."
        </p>
      </div>
      <div>
        <h3>"Keys"</h3>
        <shortcuts.Sheet commands={keys.commands}/>
      </div>
    </div>
  </RoomyDialog>
}
