// Reads a saved logbook a part at a time, so that damage to one part doesn't cost the others.
import json { Json, Node }
import ./cuts
import ./diary { Diary }
import ./editions
import ./logbook { Best, Logbook }
import ./plan { Plan }
import ./roster { Edition, Job }
import ./seed { Seed }

pub type Loss = plant | plan | stars | seeds | everything

// Nothing is `lost` from an intact save.
pub data Salvage { book: Logbook, lost: List<Loss> }

const part_names: List<Text> = ["diary", "bests", "tin", "plan"]

// A name that's repeated, or a value that's too deep, only spoils the part that it's in.
const options = json.Options { allow_duplicates: true, keep_deeper_raw: true }

pub fn read(text: Str) -> Salvage {
  // A replay would skip such a cut, and so give a stem that the player never grew.
  claim not cuts.has_cut_that_no_tray_allows(result.book.diary)

  if intact_book(text) is some(book) { return Salvage { book, lost: [] } }

  nothing = Salvage { book: Logbook(), lost: [:everything] }
  document = json.parse_with(text, options) catch _ { return nothing }
  root = document.root()
  if root.as_object() is none { return nothing }

  plant = if is_left_out(root, "diary") { some(Diary {}) } else { plant_in(root.at("diary")) }
  (bests, tin) = (list_in(root, "bests", best_in), list_in(root, "tin", decoded<Seed>))
  assembled(plant, had_plan(root), plan_in(root.at("plan")), bests, tin)
}

// Text that's just as the game would write it needn't be taken apart.
fn intact_book(text: Str) -> Logbook? {
  book = json.decode_saved<Logbook>(text) catch _ { return none }
  is_intact = json.encode(book) == text and book.bests.all((_, best) => is_possible(best))
  if is_intact and cuts.could_have_been_saved(book.diary) { book } else { none }
}

// Each part is none if it couldn't be read.
fn assembled(
  plant: Diary?,
  was_planned: Bool,
  days: Plan?,
  bests: [(Job, Best)?],
  tin: [Seed?],
) -> Salvage {
  claim logbook.has_just(result.book, plant, bests, tin)
  claim logbook.has_just_plan(result.book, plant, days)
  claim result.lost.has(:plant) == (plant is none)
  claim result.lost.has(:plan)
    == (plant is not none and was_planned and result.book.planned is none)
  claim result.lost.has(:seeds) == tin.has(none)
  claim if bests.has(none) { result.lost.has(:stars) }

  book = Logbook.restored(plant, days, bests, tin)
  var lost = List<Loss>()
  if plant is none { lost.push(:plant) }
  if plant is not none and was_planned and book.planned is none { lost.push(:plan) }
  if bests.has(none) or book.bests.size < bests.size { lost.push(:stars) }
  if tin.has(none) { lost.push(:seeds) }
  Salvage { book, lost }
}

// A part that's missing is empty, unless it may be there under a damaged name.
fn is_left_out(root: Node, name: Str) -> Bool {
  root.get(name) is none and members(root).all(member => part_names.has(member.name))
}

fn list_in<T: Owned>(root: Node, name: Str, item_in: fn(Node) -> T?) -> List<T?> {
  if is_left_out(root, name) { return [] }
  items = root.at(name).as_list() else return [none]
  items.map(item_in)
}

// A finish in no days at all would earn three stars.
fn is_possible(best: Best) -> Bool { best.days >= 1 }

fn best_in(node: Node) -> (Job, Best)? {
  (job, best) = try decoded<(Job, Best)>(node)
  if is_possible(best) { (job, best) } else { none }
}

// A field that's missing reads as its default, which would grow a stem that the player never grew.
fn plant_in(node: Node) -> Diary? {
  plant = try decoded<Diary>(node)
  if has_all(node, ["job", "luck", "seed"]) {
    moves = try node.at("moves").as_list()
    if not moves.all(is_whole_move) or has_misnamed_pick(node) { return none }
    if has_misnamed_edition(node) { return none }
    placed = if node.get("edition") is none { editions.carried_over(plant) } else { plant }
    return if cuts.could_have_been_saved(placed) { placed } else { none }
  }

  // So only a sprout can leave those out, as one that's typed in by hand may.
  _ = node.decode_strict<Diary>() catch _ { return none }
  if plant.moves.is_empty() { plant } else { none }
}

fn is_whole_move(node: Node) -> Bool {
  settings = node.get("grow") else return true
  is_whole_day(settings)
}

fn is_whole_day(node: Node) -> Bool { has_all(node, ["lamp", "brightness", "spin"]) }

// An intact save may have no plan, so under any other name it's known by its shape.
fn had_plan(root: Node) -> Bool {
  members(root).any(member => member.name == "plan" or plan_in(member.value) is not none)
}

fn plan_in(node: Node) -> Plan? {
  days = try node.as_list()
  if days.all(is_whole_day) { decoded<Plan>(node) } else { none }
}

fn has_misnamed_pick(plant: Node) -> Bool {
  members(plant).any(member => {
    member.name != "seed"
      and member.name != "saved_seed"
      and decoded<Seed>(member.value) is not none
  })
}

fn has_misnamed_edition(plant: Node) -> Bool {
  plant.get("edition") is none
    and members(plant).any(member => decoded<Edition>(member.value) is not none)
}

fn has_all(node: Node, names: [Str]) -> Bool { names.all(name => node.at(name).has_value()) }

fn members(node: Node) -> List<json.Member> { node.as_object()?.list() else [] }

fn decoded<T: Json + Owned>(node: Node) -> T? { json.try_decode<T>(node.json()) }
