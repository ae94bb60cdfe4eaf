// The player's plant. It's worked out from the saved diary, so no handler can put another in its
// place.
import ../rules/diary { Move }
import ../rules/plan { Plan }
import ../rules/planting { Planting }
import ../saved

// This only spares the plant a replay, which is slow for a long diary.
var cache = Planting(saved.book.diary)

pub live planting = @cache.caught_up(saved.book.diary)
pub live plant = @planting.plant
pub live job = saved.book.diary.job

tested claim @cache.diary == saved.book.diary and @plant == @cache.plant

// Saves a move that gave `outcome`. Returns false if the plant or its plan had moved on in another
// tab.
pub fn record(move: Move, outcome: Planting, seen_plan: Plan) -> Bool {
  is_recorded = saved.record(move, outcome, seen_plan)
  if is_recorded { @cache = outcome }
  is_recorded
}

// The cache falls behind when anything but `record` changes the diary, here or in another tab.
pub fn is_cache_behind() -> Bool { @cache.diary != saved.book.diary }

pub fn refresh_cache() { @cache = @planting }
