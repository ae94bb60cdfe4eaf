// What's shown once a plant has finished.
import icons { Icon }
import ./game
import ./missions { Stars }
import ./seeds { Pod }

pub view Outcome() {
  live days = game.plant.days_used()

  <section class="outcome" aria-label="Outcome">
    if game.plant.status() == :complete {
      <div role="status">
        <h3>"All retrieved in {@days} days"</h3>
        <Stars count={game.plant.mission.stars(@days)}/>
      </div>
      <Pod/>
      <button class="primary grow" on.click={game.sow(game.job.following())}>
        if game.job == :open_tray { "Another tray" } else { "Next: {game.job.following().title}" }
        <Icon name={icons.arrow_right}/>
      </button>
    } else {
      <div role="status"><h3>"The water has run out"</h3></div>
      <p>"You retrieved {game.plant.retrieved()} of {game.plant.catches.size}."</p>
      <Pod/>
      <button class="primary grow" on.click={game.start_over()}>"Sow another"</button>
    }
  </section>
}
