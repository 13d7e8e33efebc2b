// What a season in one dungeon starts from.
import ./cell { Cell }
import ./dungeon { Dungeon, find_marks }
import ./errands { Errand, Place }
import ./growth { grow }
import ./plant { Plant }
import ./step { is_in_bounds }

// Beside the tiles and the places, a plan has a `B` for each bean. The beans have had `head_start`
// steps to grow before the first day, lured by a torch at each `*` that has since been taken down.
pub data Level {
  title: Text,
  story: Text,
  plan: Text,
  days: Int,
  twine: Size,
  head_start: Size,
  errands: List<Errand>,
}

pub fn Level.cell_of(self, place: Place) -> Cell {
  find_marks(@plan, place.mark).first() else panic("an errand names a place that isn't in the plan")
}

pub fn Level.places(self) -> List<Place> { Place.all.filter(place => @plan.has(place.mark)) }

pub fn Level.first_morning(self) -> (Dungeon, Plant) {
  claim every bud in result.1.buds { result.1.is_held_back(bud) }
  claim result.1.ties.is_empty()
  claim is_in_bounds(result.0, result.1)

  var dungeon = Dungeon(@plan), plant = Plant(find_marks(@plan, 'B'))
  torches = replace(edit dungeon.torches, find_marks(@plan, '*'))
  for _ in 0..@head_start { grow(edit dungeon, edit plant) }
  dungeon.torches = torches
  (dungeon, plant)
}
