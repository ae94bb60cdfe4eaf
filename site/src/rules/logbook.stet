// All that's kept between visits.
import json { Json }
import ./attempt { Attempt }
import ./diary { Diary }
import ./plane { Spot }
import ./roster { Job }

// The quickest finish of a mission, and the shape of the plant that made it.
pub data Best { days: Int, outline: List<Spot> }

pub data Logbook { diary: Diary = Diary {}, bests: Map<Job, Best> = Map() }
pub Logbook is Json

// `plant` is what the diary has led to.
pub fn Logbook.record(edit self, diary: Diary, plant: Attempt) {
  // A slower finish never takes the place of a quicker one.
  claim every job, best in old @bests { @bests.get(job) is some(now) and now.days <= best.days }
  claim if plant.status() != :complete { identical(@bests, old @bests) }

  @diary = diary
  if plant.status() != :complete { return }
  if @bests.get(diary.job) is some(best) and best.days <= plant.days_used() { return }
  @bests[diary.job] = Best { days: plant.days_used(), outline: plant.stem.joints() }
}

pub fn Logbook.stars(self, job: Job) -> Int {
  best = @bests.get(job) else return 0
  job.mission(0).stars(best.days)
}
