import ./attempt { Attempt }
import ./demonstration
import ./tray { Settings }
import ./seed

test "the ground crew's run finishes each mission within par, on its last day" {
  job = each(Job.all.filter(it => it != :open_tray))
  var plant = Attempt(job.mission(0), demonstration.seed_for(job))
  for settings in demonstration.days(job) {
    expect plant.status() == :growing and plant.mission.gear.allows(settings)
    plant = attempt.after_day(plant, settings)
  }

  expect plant.status() == :complete and plant.mission.stars(plant.days_used()) == 3
}

test "no mission is won by leaving the plant alone" {
  var plant = Attempt(each(Job.all).mission(0), seed.station_stock)
  for _ in 0..12 { plant = attempt.after_day(plant, Settings {}) }

  expect plant.retrieved() == 0
}

test "tools stay well inside the rim, and no two are of one kind" (job: Job, luck: u32, step: u8) {
  tools = job.mission(luck).tools
  expect tools.all(tool => tool.position(attempt.days_in(step)).length() < 215.0)
  expect Set.of(tools.map(tool => tool.kind)).size == tools.size > 0
}
