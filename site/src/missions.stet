// The list of missions, with a pressing of the plant that did each one best.
import ./game/current
import ./game/sowing
import ./parts/roomy_dialog { RoomyDialog }
import ./parts/stars { Stars }
import ./parts/stem_picture { StemPicture }
import ./parts/tool_picture { ToolPicture }
import ./rules/plane { Spot }
import ./rules/roster { Job }
import ./rules/stem { Stem }
import ./saved

pub view Missions(on.close) {
  live stars = Job.all.sum(job => saved.book.stars(job))

  <RoomyDialog title="Missions" on.close={on.close()}>
    view subtitle() { <p>"{@stars} of {Job.all.size * 3} stars"</p> }
    <div class="tiles">
      for job in Job.all {
        best = copy saved.book.bests.get(job)
        <button
          class="plain tile mission"
          aria-current={job == current.job}
          on.click={
            sowing.sow(job)
            on.close()
          }
        >
          <Pressing job={job} outline={best?.outline else []}/>
          <strong>{job.title}</strong>
          <Stars count={saved.book.stars(job)}/>
          <small>
            if best is some(record) {
              "Best: {record.days} days"
            } else {
              "Par {job.mission(0).par_days}"
            }
          </small>
        </button>
      }
    </div>
  </RoomyDialog>
}

// Until there's a plant to show, this is a map of the mission.
view Pressing(job: Job, outline: [Spot]) {
  live layout = job.mission(0)
  live sprout = Stem(@layout.root.spot(), @layout.sprout_bearing)

  <svg class="pressing" viewBox="-310 -310 620 620" aria-hidden="true">
    <circle class="floor" r="300"/>
    for i, bag in @layout.bags key i {
      <circle class="bag" cx={bag.center.x} cy={bag.center.y} r={bag.radius}/>
    }
    if outline.is_empty() {
      for i, tool in @layout.tools key i {
        <g transform="translate({tool.position(0.0).x} {tool.position(0.0).y}) rotate(-25) scale(2)">
          <ToolPicture kind={tool.kind}/>
        </g>
      }
    }
    <StemPicture joints={if outline.is_empty() { @sprout.joints() } else { outline }}/>
  </svg>
}
