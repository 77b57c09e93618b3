// The squares that a resident is ticking, which needn't be one patch until they're saved.
import extra/undo
import ../../share/grid { Square }
import ../../share/plan { PlaceName }
import ../../share/sheet { Replies, Reply }

// `base` is what was saved when the sketch was last touched.
pub type Sketch {
  pub readonly squares: Set<Square> = Set(),
  base: Set<Square> = Set(),
  history: undo.History<Set<Square>> = undo.History<Set<Square>>.new(),
}

pub type Sketches = Map<PlaceName, Sketch>

// A sketch that has no changes of its own follows what's saved, even from another device.
pub fn Sketch.of(name: PlaceName, sketches: Sketches, saved: Replies) -> Sketch {
  var found = copy sketches.get(name) else Sketch {}
  saved_squares = squares_of(saved.get(name))
  if found.squares == found.base { found.squares = saved_squares }
  found.base = saved_squares
  found
}

// Squares that were ticked during the save stay. If the reply has no squares, Undo brings them
// back.
pub fn Sketch.mark_saved(edit self, reply: read Reply?) {
  @base = squares_of(reply)
  if @base.is_empty() { @clear() }
}

pub fn squares_of(saved: read Reply?) -> Set<Square> {
  if saved is some(:drawn(squares)) { return squares }
  Set()
}

// Picking squares ticks them all, unless they all were ticked, which unticks them.
pub fn after_picking(take ticked: Set<Square>, picked: Set<Square>) -> Set<Square> {
  if ticked.has_all(picked) { ticked.difference(picked) } else { ticked.union(picked) }
}

pub fn Sketch.pick(edit self, picked: Set<Square>) {
  @history.change(edit @squares, ticked => { ticked = after_picking(ticked, picked) })
}

pub fn Sketch.clear(edit self) { @history.change(edit @squares, ticked => ticked.clear()) }
pub fn Sketch.undo(edit self) { @history.undo(edit @squares) }
pub fn Sketch.can_undo(self) -> Bool { @history.can_undo() }
pub fn Sketch.differs_from(self, saved: read Reply?) -> Bool { @squares != squares_of(saved) }

pub fn unsaved_names(sketches: Sketches, saved: Replies) -> List<Text> {
  sketches.keys()
    .filter(name => Sketch.of(name, sketches, saved).differs_from(saved.get(name)))
    .map(name => Text(name))
}
