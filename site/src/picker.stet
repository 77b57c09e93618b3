// A map whose squares can be picked by a click, a drag or the keyboard.
import ../../share/grid { rectangle, Square }
import ../../share/plan { Plan }
import ./town_map { describe, TownMap }

// A drag picks a rectangle. `dragged` holds that while the pointer is down, so that the caller can
// show what letting go would do. If there's a set of `ticked` squares, each square is a checkbox.
pub view Picker(
  town: Plan,
  label: Str,
  ticked: Set<Square>? = none,
  edit dragged: Set<Square>,
  on.pick: Set<Square>,
  layer: view(Square),
) {
  var anchor: Square? = none
  var was_dragged = false
  var focused = Square { column: 0, row: 0 }

  // The Tab key stops at just one square, and the arrows go on from there.
  live tab_stop = town.grid.nearest(@focused.column, @focused.row)

  fn press(square: Square, event: PointerEvent) {
    @anchor = if event.button == 0 { square } else { none }
    @was_dragged = false
  }

  // The square that was pressed gets every move, measured from its own corner.
  fn drag(event: PointerEvent) {
    from = @anchor else return
    to = town.grid.nearest(
      from.column + steps(event.x, event.width),
      from.row + steps(event.y, event.height),
    )
    if to != from { @was_dragged = true }
    if @was_dragged { @dragged = rectangle(from, to) }
  }

  fn end_drag() -> Set<Square> {
    picked = copy @dragged
    @anchor = none
    @dragged = Set()
    picked
  }

  fn move_focus(from: Square, right: Int, down: Int) {
    Window.focus("square-{town.grid.nearest(from.column + right, from.row + down).name()}")
  }

  <TownMap town={town} label={label}>
    view layer(square) {
      layer(square)
      <button
        type="button"
        class="plain"
        id="square-{square.name()}"
        role={if ticked is not none { "checkbox" }}
        aria-checked={ticked?.has(square)}
        aria-label={describe(town, square)}
        tabindex={if square == @tab_stop { 0 } else { -1 }}
        on.focus={@focused = square}
        on.pointerdown={press(square, event)}
        on.pointermove={drag(event)}
        on.pointercancel={_ = end_drag()}
        on.pointerup={
          picked = end_drag()
          if not picked.is_empty() { on.pick(picked) }
        }
        // A mouse ends a drag with a click. A key's click has a count of 0.
        on.click={if event.click_count == 0 or not @was_dragged { on.pick(Set.of([square])) }}
        on.keydown.left.prevent={move_focus(square, -1, 0)}
        on.keydown.right.prevent={move_focus(square, 1, 0)}
        on.keydown.up.prevent={move_focus(square, 0, -1)}
        on.keydown.down.prevent={move_focus(square, 0, 1)}
      ></button>
    }
  </TownMap>
}

// How many squares away a point is, along one axis.
fn steps(offset: F64, side: F64) -> Int {
  if side <= 0.0 { return 0 }
  (offset / side).floor().to_int_clamped(-grid.max_side, grid.max_side)
}
