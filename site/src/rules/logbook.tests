import ./demonstration
import ./tray { Settings }

fn grow(edit book: Logbook, settings: Settings) {
  var grown = Planting(book.diary)
  _ = grown.grow(settings)
  expect book.record(:grow(settings), grown)
}

test "a seed is saved only from the pod of the plant that's in the logbook" {
  var book = Logbook()
  for settings in demonstration.plan(:first_light) { grow(edit book, settings) }

  finished = Planting(book.diary)
  child = finished.diary.pod(finished.plant)[0]
  expect not book.save_seed(Seed { light: 9, pull: 9, straightening: 1 }, finished)
  expect book.diary.saved_seed is none
  expect book.save_seed(child, finished)
  expect book.diary.saved_seed == child

  // Another tab still shows the old pod.
  expect book.sow(Planting(book.diary), :first_light, 0, seed.station_stock)
  expect not book.save_seed(child, finished)
  expect book.diary.saved_seed is none and book.tin == [child]
}

test "a logbook that the first release saved still reads" {
  book = json.decode<Logbook>(
    `{"diary":{"job":"cargo_day","luck":7,"seed":{"light":4,"pull":4,"straightening":5},`
      + `"moves":[{"grow":{"lamp":90,"brightness":100,"spin":0}}]},`
      + `"bests":[],"tin":[{"light":6,"pull":4,"straightening":5}]}`
  )
  expect book.diary
    == Diary { job: :cargo_day, luck: 7, moves: [:grow(Settings { lamp: 90, brightness: 100 })] }
  expect book.tin == [Seed { light: 6, pull: 4, straightening: 5 }]
}
