// The squares that a resident is ticking, which needn't be one patch until they're saved.
import extra/undo
import ../../share/grid { Square }
import ../../share/plan { PlaceName }
import ../../share/sheet { Replies, Reply }

pub type Sketch {
  pub readonly squares: Set<Square> = Set(),
  base: Set<Square> = Set(),  // the squares that were last saved, here or elsewhere
  history: undo.History<Set<Square>> = undo.History<Set<Square>>.new(),

  // What's saved, as far as this window has heard.
  heard: Reply? = none,

  // The only reply that a save may replace: one that the resident was shown, gave here, or was
  // warned of. The server refuses the save if it has any other.
  pub readonly seen: Reply? = none,

  // What this window last sent, so that it isn't taken for another device's when it's heard of.
  sent: Reply?? = none,

  // Whether another device has changed the reply under unsaved squares, with no warning since.
  is_overtaken: Bool = false,

  // It outlasts a look at another name, so it's on the screen for the press that replaces a reply.
  pub readonly shows_warning: Bool = false,
}

pub type Sketches = Map<PlaceName, Sketch>

pub fn Sketch.of(name: PlaceName, sketches: Sketches, saved: Replies) -> Sketch {
  var found = copy sketches.get(name) else Sketch {}
  found.hear(copy saved.get(name))
  found
}

// A sketch that has no changes of its own follows what's saved, even from another device.
fn Sketch.hear(edit self, saved: Reply?) {
  // A save may replace a new reply only if this window sent it, or the map now has its squares.
  claim @seen == old @seen
    or (@seen == saved and (old @sent == some(saved) or @squares == squares_of(saved)))

  // Unsaved squares are never lost.
  claim if (old self).has_changes() { @squares == old @squares }

  if saved != @heard {
    if @sent == some(saved) {
      @seen = saved
      if not @has_changes() and squares_of(saved).is_empty() { @clear() }
    } else if @has_changes() {
      @is_overtaken = true
    } else {
      @squares = squares_of(saved)
    }

    @heard = saved
    @base = squares_of(saved)
    @sent = none
    @shows_warning = false
  }

  if not @differs_from(saved) {
    @seen = saved
    @is_overtaken = false
  }
}

pub fn Sketch.warn_of(edit self, saved: Reply?) {
  @hear(saved)
  @seen = saved
  @is_overtaken = false
  @shows_warning = true
}

// The server can't refuse a save for this, since it has the reply that was seen.
pub fn Sketch.was_changed_back(self) -> Bool { @is_overtaken and @heard == @seen }

pub fn Sketch.mark_sent(edit self, reply: Reply?) {
  @sent = some(reply)
  @shows_warning = false
}

pub fn Sketch.mark_not_saved(edit self) { @sent = none }

// Squares that were ticked during the save stay. If the reply has no squares, Undo brings them
// back.
pub fn Sketch.mark_saved(edit self, reply: Reply?) {
  @seen = reply
  @base = squares_of(reply)
  if @base.is_empty() { @clear() }
}

pub fn squares_of(saved: read Reply?) -> Set<Square> {
  if saved is some(:drawn(squares)) { return squares }
  Set()
}

// Picking squares ticks them all, unless they all were ticked, which unticks them.
pub fn after_picking(take ticked: Set<Square>, picked: Set<Square>) -> Set<Square> {
  if ticked.has_all(picked) { ticked.difference(picked) } else { ticked.union(picked) }
}

pub fn Sketch.pick(edit self, picked: Set<Square>) {
  @history.change(edit @squares, ticked => { ticked = after_picking(ticked, picked) })
}

pub fn Sketch.clear(edit self) { @history.change(edit @squares, ticked => ticked.clear()) }
pub fn Sketch.undo(edit self) { @history.undo(edit @squares) }
pub fn Sketch.can_undo(self) -> Bool { @history.can_undo() }
pub fn Sketch.has_changes(self) -> Bool { @squares != @base }
pub fn Sketch.differs_from(self, saved: read Reply?) -> Bool { @squares != squares_of(saved) }

pub fn unsaved_names(sketches: Sketches, saved: Replies) -> List<Text> {
  sketches.keys()
    .filter(name => Sketch.of(name, sketches, saved).differs_from(saved.get(name)))
    .map(name => Text(name))
}
