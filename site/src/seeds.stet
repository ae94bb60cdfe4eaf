// Seed packets, the pod that a finished plant offers, and the tin that keeps them.
import ./game
import ./game/current
import ./game/sowing
import ./parts/roomy_dialog { RoomyDialog }
import ./parts/stem_picture { StemPicture }
import ./rules/seed { Seed }
import ./rules/trial
import ./saved

pub view Pod() {
  if not sowing.pod.is_empty() {
    <p>"It has set seed. Save one, and you'll sow that next."</p>
    <div class="pod">
      for i, child in sowing.pod key i {
        <Packet
          kind={child}
          aria-pressed={saved.book.diary.saved_seed == child}
          on.click={sowing.save_seed(child)}
        />
      }
    </div>
  }
}

pub view Tin(on.close) {
  <RoomyDialog title="Seed tin" on.close={on.close()}>
    view subtitle() {
      <p>
        "Pick a seed to start this mission again with it. On day 0 you keep your plan. A plant that has retrieved a tool sets new seed when it finishes. "
        "Each packet shows how far its sprout leans to a "
        <span class="lit">"dim lamp"</span>
        " and in a "
        <span class="pull">"gentle spin"</span> "."
      </p>
    }
    <div class="tiles">
      for i, kind in saved.book.seeds() key i {
        <Packet
          kind={kind}
          aria-current={kind == current.plant.seed}
          on.click={
            sowing.start_over(kind: kind)
            on.close()
          }
        />
      }
    </div>
  </RoomyDialog>
}

pub view Sown() {
  <section class="sown" aria-label="This plant's seed"><Label kind={game.shown.seed}/></section>
}

view Packet(kind: Seed, ...button) {
  <button class="plain tile packet" ...><Label kind={kind}/></button>
}

view Label(kind: Seed) {
  <svg
    class="trial"
    viewBox="{trial.root.x - 80.0} {trial.root.y - 92.0} 160 96"
    aria-hidden="true"
  >
    <StemPicture class="lit" joints={trial.in_light(kind)}/>
    <StemPicture class="pull" joints={trial.in_spin(kind)}/>
  </svg>
  <strong>{kind.name()}</strong>
  <Trait class="lit" label="Light" level={kind.light}/>
  <Trait class="pull" label="Pull" level={kind.pull}/>
  <Trait class="stiff" label="Straighten" level={kind.straightening}/>
}

view Trait(label: Str, level: Int, ...span) {
  <span class="trait" style.background-size="{level * 100 / seed.top_level}% 3px, 100% 3px" ...>
    "{label} " <b>"{level}"</b>
  </span>
}
