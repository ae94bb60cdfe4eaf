import json
import ./sample_saves { spoilings, with_part, without_part }
import ./salvage { read }
import ./seed { Seed }

// The first edition saved this after a day at each of these bearings, at 60 rpm.
fn old_save(job: Str, lamps: [Int]) -> Text {
  moves = lamps.map(lamp => json.fill(`{"grow":{"lamp":?,"brightness":100,"spin":60}}`, lamp))
  plant = `{"job":"` + job + `","luck":7,"seed":{"light":4,"pull":4,"straightening":5},`
  with_part(0, plant + `"moves":[` + moves.join(",") + "]}")
}

test "an old plant that grew in the top bag's shade is just as it was, and so is its pod" {
  found = read(old_save("cargo_day", List.filled(10, 0)))
  expect found.lost == [] and found.book.diary.edition == :first
  expect read(json.encode(found.book)) == found

  // These figures are from the build before the bag was moved.
  plant = found.book.diary.replay()
  joints = plant.stem.joints()
  expect plant.status() == :complete and plant.days_used() == 10 and plant.stem.hardened == 98
  expect (joints.size, joints.sum(it => it.x), joints.sum(it => it.y)) == (113, -104135, 19894)
  expect found.book.diary.pod(plant)[0] == Seed { light: 6, pull: 4, straightening: 6 }
}

fn edition_of(job: Str, lamps: [Int]) -> Edition { read(old_save(job, lamps)).book.diary.edition }

test "an old plant keeps the top bag only if the move would change it" {
  expect edition_of("cargo_day", []) == :second and edition_of("cargo_day", [180, 180]) == :second
  expect edition_of("two_at_once", [0, 0, 0, 0]) == :second

  // One was shaded where the bag was, and the other would be where it is now.
  expect edition_of("cargo_day", [0, 0, 0, 0]) == :first
    and edition_of("cargo_day", [305]) == :first
}

test "a damaged edition loses the plant, which isn't grown again on another tray" {
  text = json.encode(Diary {
    ..read(old_save("cargo_day", [0, 0, 0, 0])).book.diary,
    edition: each(Edition.all),
  })

  expect read(with_part(0, text)).lost == []
  name = json.parse(text).at("edition").json()
  for bad in spoilings(json.parse(name).root()) + ["null"] {
    expect read(with_part(0, text.replace(name, bad))) == without_part(0)
  }

  expect read(with_part(0, text.replace(`"edition"`, `"?"`))) == without_part(0)
}
