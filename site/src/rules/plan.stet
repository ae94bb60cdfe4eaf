// The coming days' settings, and what they would do to the plant.
import ./attempt { Attempt }
import ./diary { Diary }
import ./planting { Planting }
import ./tray { Settings }

pub const most_days = 6

pub type Plan = List<Settings> where 1 <= it.size <= most_days

// How many days the water leaves room for. Once it has run out, one still holds the lamp's place.
pub fn room(entry: Diary) -> Int {
  (entry.mission().water_days - entry.days_grown()).clamp(1, most_days)
}

pub fn fits(days: [Settings], entry: Diary) -> Bool {
  gear = entry.mission().gear
  days.size <= room(entry) and days.all(day => gear.allows(day))
}

pub fn with_settings(days: Plan, at: Int, settings: Settings) -> Plan {
  require 0 <= at < days.size
  claim result.size == days.size
  claim every i, day in result {
    day == if i == at { settings } else { days[i] }
  }

  days[..at] + [settings] + days[at + 1..]
}

pub fn with_day_added(days: Plan) -> Plan {
  require days.size < most_days
  claim result.size == days.size + 1
  claim every i, day in result { day == days[min(i, days.size - 1)] }

  days + [days[days.size - 1]]
}

pub fn without_day(days: Plan, at: Int) -> Plan {
  require days.size > 1 and 0 <= at < days.size
  claim result.size == days.size - 1
  claim every i, day in result {
    day == days[if i < at { i } else { i + 1 }]
  }

  days[..at] + days[at + 1..]
}

// The plant as it is now, and as each planned day would leave it. An index counts those days
// from 0.
pub type Preview { stages: List<Attempt> }

pub fn preview(start: Attempt, days: [Settings]) -> Preview {
  claim is_preview(result.stages, start, days)

  var stages: List<Attempt> = [start]
  for at, day in days { stages.push(diary.after_move(stages[at], :grow(day))) }

  Preview { stages }
}

pub fn Preview.day_count(self) -> Int { @stages.size - 1 }
pub fn Preview.has_several_days(self) -> Bool { @day_count() > 1 }
pub fn Preview.now(self) -> read Attempt { @stages[0] }
pub fn Preview.tomorrow(self) -> read Attempt { @stages[1] }
pub fn Preview.outcome(self) -> read Attempt { @stages[@day_count()] }
pub fn Preview.start_of(self, index: Int) -> read Attempt { @stages[index] }
pub fn Preview.end_of(self, index: Int) -> read Attempt { @stages[index + 1] }

// A day isn't needed if the plant would have finished before it.
pub fn Preview.needs(self, index: Int) -> Bool { @start_of(index).status() == :growing }

pub spec fn is_preview(stages: [Attempt], start: Attempt, days: [Settings]) -> Bool {
  stages.size == days.size + 1 and identical(stages[0], start) and every i, day in days {
    identical(diary.known_outcome(stages[i], :grow(day)), some(stages[i + 1]))
  }
}

// Whatever plant the diary leads to once some of the plan's days are in it, the preview showed.
pub proof fn grows_as_previewed(
  before: Planting,
  days: [Settings],
  stages: [Attempt],
  after: Planting,
  grown: Int,
) {
  require is_preview(stages, before.plant, days), 0 <= grown <= days.size
  require after.diary.adds_days(before.diary, days[..grown])
  claim identical(after.plant, stages[grown])

  diary.days_more(before.diary, after.diary, days[..grown], stages[..=grown])
}

// `fits` goes by the diary, so as not to replay it. This is what that means for the plant.
pub proof fn lasts(days: [Settings], now: Planting) {
  require fits(days, now.diary), now.plant.status() == :growing
  claim now.plant.days_used() + days.size <= now.plant.mission.water_days
  claim every day in days { now.plant.mission.gear.allows(day) }
}
