import ./demonstration
import ./diary { Move }
import ./planting { Planting }
import ./roster { Job }
import ./seed { Seed }

fn after_days(count: Int) -> Diary { Diary { moves: List.filled(count, Move.grow(Settings {})) } }

test "a plan has room for six days, or for those that the water will last" {
  expect [0, 14, 15, 17, 19, 20].map(count => room(after_days(count))) == [6, 6, 5, 3, 1, 1]
  expect room(Diary { moves: after_days(17).moves + [:prune(5)] }) == 3
  expect fits(List.filled(3, Settings {}), after_days(17))
  expect not fits(List.filled(4, Settings {}), after_days(17))
}

test "a plan only fits if the gear can manage each of its days" {
  days = [Settings {}, Settings { lamp: 180, spin: 5 }]
  expect [Job.cargo_day, :first_light, :jammed_rail].map(job => fits(days, Diary { job }))
    == [true, false, false]
}

test "a plan that's grown unchanged gives the plant that its preview showed, day by day" (
  job: Job,
  luck: u32,
  kind: Seed,
  days: Plan,
) {
  set_time_limit(120s)

  var grown = Planting(Diary { job, luck, seed: kind })
  stages = preview(grown.plant, days).stages
  for at, day in days {
    _ = grown.grow(day)
    expect grown.plant == stages[at + 1]
  }
}

test "a preview has the catch, and nothing grows on the days after it" {
  days = demonstration.days(:first_light)
  start = Diary { moves: days[..4].map(day => Move.grow(day)) }.replay()
  stages = preview(start, days[4..] + [Settings {}, Settings {}]).stages
  expect stages.map(stage => stage.retrieved()) == [0, 0, 0, 0, 1, 1, 1] and stages[6] == stages[4]
}
