// All that's kept between visits.
import json { Json }
import ./attempt { Attempt }
import ./diary { Diary }
import ./plane { Spot }
import ./roster { Job }
import ./seed { Seed }

// The quickest finish of a mission, and the shape of the plant that made it.
pub data Best { days: Int, outline: List<Spot> }

pub data Logbook { diary: Diary = Diary {}, bests: Map<Job, Best> = Map(), tin: List<Seed> = [] }
pub Logbook is Json

// `plant` is what the diary has led to.
pub fn Logbook.record(edit self, diary: Diary, plant: Attempt) {
  // A slower finish never takes the place of a quicker one.
  claim every job, best in old @bests { @bests.get(job) is some(now) and now.days <= best.days }
  claim if plant.status() != :complete { identical(@bests, old @bests) }

  @diary = diary
  if plant.status() != :complete { return }
  if @bests.get(diary.job) is some(best) and best.days <= plant.days_used() { return }
  @bests[diary.job] = Best { days: plant.days_used(), outline: plant.stem.joints() }
}

pub fn Logbook.stars(self, job: Job) -> Int {
  best = @bests.get(job) else return 0
  job.mission(0).stars(best.days)
}

// The player can change their mind until the next sowing, so the seed isn't in the tin yet.
pub fn Logbook.save_seed(edit self, child: Seed, plant: Attempt) {
  if @diary.pod(plant).has(child) { @diary.saved_seed = child }
}

pub fn Logbook.sow(edit self, fresh: Diary) {
  // No seed that has been saved is ever lost.
  claim every kept in old @tin { @tin.has(kept) }
  claim if (old @diary).saved_seed is some(child) { @tin.has(child) }

  if @diary.saved_seed is some(child) and not @tin.has(child) { @tin.push(child) }
  @diary = fresh
}

// Every seed that can be sown, newest first. There's always station stock.
pub fn Logbook.seeds(self) -> List<Seed> {
  var kinds: List<Seed> = [seed.station_stock]
  for kind in @tin + [@diary.next_seed()] {
    if not kinds.has(kind) { kinds.push(kind) }
  }

  kinds.reversed()
}
