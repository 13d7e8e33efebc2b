// Where the hand is, and how far it has got toward using its tool there.
import ./rules/cell { Cell }

pub type Stance =
  | away
  // It has come to this cell, but you haven't asked to see what the tool would do here.
  | unshown(Cell)
  // You've asked, by a tap, by hovering or by the arrow keys.
  | shown(Cell)
  // It has just cut, tied or untied here, and previews nothing. Otherwise a new tie would be shown
  // as it would look untied, and a double click would undo it. `is_shown` is how it will wake.
  | resting(cell: Cell, is_shown: Bool)

// Everything that can change a stance.
pub type Cue = leave | reach(Cell) | show | work | wake | change_tool | change_season

pub fn Stance.after(self, cue: Cue) -> Stance {
  // Nothing is shown without your asking, and what was shown doesn't carry over to another cell,
  // another tool or a season that has changed.
  claim if result.shown_cell() is some(cell) and cue != :show {
    @shown_cell() == cell and cue != :change_tool and cue != :change_season
  }

  match (self, cue) {
    (_, :leave) => :away
    (_, :reach(cell)) if @cell() != cell => :unshown(cell)
    (:unshown(cell), :show) => :shown(cell)
    (:unshown(cell), :work) => :resting(cell, false)
    (:shown(cell), :work) => :resting(cell, true)
    (:shown(cell), :change_tool | :change_season) => :unshown(cell)
    (:resting(cell, _), :show) => :resting(cell, true)
    (:resting(cell, _), :change_season) => :resting(cell, false)
    (:resting(cell, _), :change_tool) => :unshown(cell)
    (:resting(cell, is_shown), :wake) => if is_shown { :shown(cell) } else { :unshown(cell) }
    else => self
  }
}

pub fn Stance.cell(self) -> Cell? {
  match self {
    :away => none
    :unshown(cell) | :shown(cell) | :resting(cell, _) => cell
  }
}

pub fn Stance.shown_cell(self) -> Cell? {
  if self is :shown(cell) | :resting(cell, true) { cell } else { none }
}
