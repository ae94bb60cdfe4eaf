// What's shown once a plant has finished.
import icons { Icon }
import ./game/current
import ./game/sowing
import ./parts/stars { Stars }
import ./seeds { Pod }

pub view Outcome() {
  live days = current.plant.days_used()

  <section class="outcome" aria-label="Outcome">
    if current.plant.status() == :complete {
      <div role="status">
        <h3>"All retrieved in {@days} days"</h3>
        <Stars count={current.plant.mission.stars(@days)}/>
      </div>
      <Pod/>
      <button class="primary grow" on.click={sowing.sow(current.job.following())}>
        if current.job == :open_tray {
          "Another tray"
        } else {
          "Next: {current.job.following().title}"
        }
        <Icon name={icons.arrow_right}/>
      </button>
    } else {
      <div role="status"><h3>"The water has run out"</h3></div>
      <p>"You retrieved {current.plant.retrieved()} of {current.plant.catches.size}."</p>
      <Pod/>
      <button class="primary grow" on.click={sowing.start_over()}>"Sow another"</button>
    }
  </section>
}
