import ./demonstration
import ./samples { grow_in }
import ./tray { Settings }

fn try_day(edit book: Logbook, settings: Settings, seen_plan: Plan) -> Bool {
  var grown = Planting(book.diary)
  _ = grown.grow(settings)
  book.record(:grow(settings), grown, seen_plan)
}

const east = Settings { lamp: 90, brightness: 100 }
const west = Settings { lamp: 270, brightness: 40 }

test "only the first day of the latest plan is grown, and the last one's settings stay" {
  var book = Logbook()
  expect book.replan([east, west], book.diary, book.plan())
  expect not try_day(edit book, west, [east, west]) and not try_day(edit book, east, [east, east])
  expect try_day(edit book, east, [east, west]) and book.plan() == [west]
  expect try_day(edit book, west, [west]) and book.plan() == [west]
  expect book.diary.moves == [:grow(east), :grow(west)]
}

test "an edit is refused if the plan has changed, or the plant has" {
  var book = Logbook()
  (sprout, first_plan) = (book.diary, book.plan())
  grow_in(edit book, first_plan)
  expect book.plan() == first_plan and not book.replan([east], sprout, first_plan)
  expect book.replan([west], book.diary, first_plan)
  expect not book.replan([east], book.diary, first_plan) and book.plan() == [west]
}

test "a cut keeps the latest plan, even one that its tab hadn't seen" {
  var book = Logbook()
  first_plan = book.plan()
  expect book.replan([east, west], book.diary, first_plan)
  var pruned = Planting(book.diary)
  pruned.prune(5)
  expect book.record(:prune(5), pruned, first_plan) and book.plan() == [east, west]
}

test "a seed is saved only from the pod of the plant that's in the logbook" {
  var book = Logbook()
  grow_in(edit book, demonstration.days(:first_light))
  finished = Planting(book.diary)
  child = finished.diary.pod(finished.plant)[0]
  expect not book.save_seed(Seed { light: 9, pull: 9, straightening: 1 }, finished)
  expect book.diary.saved_seed is none
  expect book.save_seed(child, finished)
  expect book.diary.saved_seed == child

  // Another tab still shows the old pod.
  expect book.sow(Planting(book.diary), :first_light, 0, seed.station_stock)
  expect not book.save_seed(child, finished)
  expect book.diary.saved_seed is none and book.tin == [child]
}

test "a logbook that the first release saved still reads" {
  book = json.decode<Logbook>(
    `{"diary":{"job":"cargo_day","luck":7,"seed":{"light":4,"pull":4,"straightening":5},`
      + `"moves":[{"grow":{"lamp":90,"brightness":100,"spin":0}}]},`
      + `"bests":[],"tin":[{"light":6,"pull":4,"straightening":5}]}`
  )
  expect book.diary
    == Diary { job: :cargo_day, luck: 7, moves: [:grow(Settings { lamp: 90, brightness: 100 })] }
  expect book.tin == [Seed { light: 6, pull: 4, straightening: 5 }]
  expect book.plan() == [east]
}
