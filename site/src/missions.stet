// The list of missions, with a pressing of the plant that did each one best.
import widgets/dialog
import ./game
import ./rules/plane { Spot }
import ./rules/roster { Job }
import ./saved

pub view Missions(on.close) {
  live stars = Job.all.sum(job => saved.book.stars(job))

  <dialog.Dialog class="roomy" aria-label="Missions" on.close={on.close()}>
    <header>
      <hgroup><h2>"Missions"</h2><p>"{@stars} of {Job.all.size * 3} stars"</p></hgroup>
      <button on.click={on.close()}>"Close"</button>
    </header>
    <div class="tiles">
      for job in Job.all {
        best = copy saved.book.bests.get(job)
        <button
          class="plain tile mission"
          aria-current={job == game.job}
          on.click={
            game.sow(job)
            on.close()
          }
        >
          <Pressing job={job} outline={best?.outline else []}/>
          <strong>{job.title}</strong>
          <Stars count={saved.book.stars(job)}/>
          <small>
            if best is some(record) {
              "Best: {record.days} days"
            } else {
              "Par {job.mission(0).par_days}"
            }
          </small>
        </button>
      }
    </div>
  </dialog.Dialog>
}

pub view Stars(count: Int) {
  <span class="stars" role="img" aria-label="{count} of 3 stars">
    "{"★".repeat(count)}" <span>"{"☆".repeat(3 - count)}"</span>
  </span>
}

// Until there's a plant to show, this is a map of the mission.
view Pressing(job: Job, outline: [Spot]) {
  live layout = job.mission(0)

  <svg class="pressing" viewBox="-310 -310 620 620" aria-hidden="true">
    <circle class="floor" r="300"/>
    for i, bag in @layout.bags key i {
      <circle class="bag" cx={bag.center.x} cy={bag.center.y} r={bag.radius}/>
    }
    if job != :open_tray {
      for i, tool in @layout.tools key i {
        <circle class="handle" cx={tool.center.x} cy={tool.center.y} r="18"/>
      }
    }
    <polyline points={points(outline)}/>
  </svg>
}

pub fn points(joints: [Spot]) -> Text {
  joints.map(joint => "{joint.vector().x},{joint.vector().y}").join(" ")
}
