// The squares that a resident is ticking, which needn't be one patch until they're saved.
import extra/undo
import ../../share/grid { Square }
import ../../share/plan { PlaceName }
import ../../share/sheet { Replies, Reply }

pub type Sketch { pub readonly squares: Set<Square>, history: undo.History<Set<Square>> }

pub fn Sketch.of(saved: read Reply?) -> Sketch {
  Sketch { squares: squares_of(saved), history: undo.History<Set<Square>>.new() }
}

pub fn squares_of(saved: read Reply?) -> Set<Square> {
  if saved is some(:drawn(squares)) { return squares }
  Set()
}

// Picking squares ticks them all, unless they all were ticked, which unticks them.
pub fn after_picking(take ticked: Set<Square>, picked: Set<Square>) -> Set<Square> {
  if ticked.has_all(picked) { ticked.difference(picked) } else { ticked.union(picked) }
}

pub fn Sketch.pick(edit self, picked: Set<Square>) {
  @history.change(edit @squares, ticked => { ticked = after_picking(ticked, picked) })
}

pub fn Sketch.undo(edit self) { @history.undo(edit @squares) }
pub fn Sketch.can_undo(self) -> Bool { @history.can_undo() }
pub fn Sketch.differs_from(self, saved: read Reply?) -> Bool { @squares != squares_of(saved) }

pub type Sketches = Map<PlaceName, Sketch>

pub fn unsaved_names(sketches: Sketches, saved: Replies) -> List<Text> {
  sketches.filter((name, it) => it.differs_from(saved.get(name))).map((name, _) => Text(name))
}
