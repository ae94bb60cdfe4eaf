// A save in five parts, and ways to damage it, for the tests of reading one.
import json { Node }
import ./diary { Diary }
import ./logbook { Logbook }
import ./salvage { Loss, Salvage }

const diary_text = `{"job":"cargo_day","luck":7,"seed":{"light":6,"pull":5,"straightening":5},`
  + `"moves":[{"grow":{"lamp":90,"brightness":100,"spin":20}},{"prune":12}],`
  + `"saved_seed":{"light":8,"pull":5,"straightening":4}}`

pub const best_texts: List<Text> = [
  `["first_light",{"days":8,"outline":[{"x":-4000,"y":21500}]}]`,
  `["runaway",{"days":14,"outline":[{"x":100,"y":-200}]}]`,
]

const seed_texts: List<Text> = [
  `{"light":6,"pull":5,"straightening":5}`,
  `{"light":3,"pull":4,"straightening":7}`,
]

// The plant, two bests and two seeds.
pub const parts: List<Text> = [diary_text] + best_texts + seed_texts

// A part that's "" is left out.
pub fn save_of(texts: [Text]) -> Text {
  plant = if texts[0] == "" { json.encode(Diary {}) } else { copy texts[0] }
  bests = texts[1..3].filter(text => text != "").join(",")
  tin = texts[3..].filter(text => text != "").join(",")
  `{"diary":` + plant + `,"bests":[` + bests + `],"tin":[` + tin + "]}"
}

pub fn with_part(at: Int, text: Str) -> Text {
  var texts = copy parts
  texts[at] = text
  save_of(texts)
}

pub fn save_with(plant: Diary) -> Text { with_part(0, json.encode(plant)) }

// The library's own reader says what's left when one part has gone.
pub fn without_part(at: Int) -> Salvage {
  loss = [Loss.plant, :stars, :stars, :seeds, :seeds][at]
  Salvage { book: json.decode<Logbook>(with_part(at, "")), lost: [loss] }
}

// Each way to spoil one value in this JSON, or one name, or to drop a member that's always written.
pub fn spoilings(node: Node) -> List<Text> {
  whole = node.json()
  var spoiled: List<Text> = [`"x"`, "true", "1.5", "1e999", `{"x":1,"x":1}`]
  for item in node.as_list() else json.no_items {
    spoiled += (spoilings(item) + ["null"]).map(bad => whole.replace(item.json(), bad))
  }

  members = node.as_object()?.list() else []
  for member in members {
    (name, value) = (json.quote(member.name), member.value.json())
    var bad_members = spoilings(member.value).map(bad => "{name}:{bad}") + [`"?":` + value]
    if member.name != "saved_seed" { bad_members += ["{name}:null", ""] }
    others = members
      .filter(other => other.name != member.name)
      .map(other => "{json.quote(other.name)}:{other.value.json()}")
    spoiled += bad_members.map(bad => "\{{(others + [bad]).filter(it => it != "").join(",")}}")
  }

  spoiled
}
