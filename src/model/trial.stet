// What everyone with a role may know about a trial. What grows where is kept apart, in a Plan.
import ../../share/plots { max_pickings }

pub type TrialName = Text
  where not it.is_blank() and it.char_count() <= 80, "Enter a name of up to 80 characters."

pub type Site = Text where it.char_count() <= 80, "Keep the site to 80 characters."

pub data TrialDetails { name: TrialName, site: Site = "" }

pub type Stage = planning | harvest | closed

pub type PickingCount = Int where 1 <= it <= max_pickings

// One round of the harvest. Its number counts from 1, and is used again if it's removed, so
// `removals` tells it from an earlier picking of that number.
pub data Picking { key number: Int, removals: Int = 0 }

pub data Trial {
  details: TrialDetails,
  stage: Stage = :planning,
  // The plots' numbers in order, from when the harvest starts.
  plots: List<Int> = [],
  // This is also the newest picking's number.
  pickings: PickingCount = 1,
  // How often a picking has been removed, by its number.
  removals: Map<Int, Int> = Map(),
}

pub fn Trial.picking_numbers(self) -> List<Int> { List.filled_by(@pickings, at => at + 1) }

pub fn Trial.picking(self, number: Int) -> Picking {
  Picking { number, removals: @removals.get(number) else 0 }
}

pub fn Trial.has_picking(self, seen: Picking) -> Bool {
  1 <= seen.number <= @pickings and seen == @picking(seen.number)
}
