// Draws a survey's grid as a town, with streets between its blocks.
import icons { Icon }
import ../../share/grid { column_name, Square }
import ../../share/plan { Plan, Symbol }

// `layer` is drawn in each square, over its ground and under its landmark.
pub view TownMap(town: Plan, label: Str, layer: view(Square)) {
  <figure aria-label={label} style.--columns="{town.grid.columns}" style.--rows="{town.grid.rows}">
    <div class="atlas">
      <div class="column-names" aria-hidden="true">
        for column in 0..town.grid.columns { <span>{column_name(column)}</span> }
      </div>
      <div class="row-names" aria-hidden="true">
        for row in 1..=town.grid.rows { <span>"{row}"</span> }
      </div>
      <Squares town={town} layer={layer}/>
    </div>
    <ul class="key" aria-label="Landmarks">
      for (square, landmark) in town.landmarks_in_reading_order() key square.name() {
        <li>
          <SymbolIcon symbol={landmark.symbol}/>{landmark.label}<small>{square.name()}</small>
        </li>
      }
    </ul>
  </figure>
}

// A small picture of the map, with no words.
pub view Thumbnail(town: Plan, layer: view(Square)) {
  <div
    class="thumbnail"
    aria-hidden="true"
    style.--columns="{town.grid.columns}"
    style.--rows="{town.grid.rows}"
  >
    <Squares town={town} layer={layer}/>
  </div>
}

view Squares(town: Plan, layer: view(Square)) {
  <div class="squares">
    for square in town.grid.squares() key square.name() {
      <div class="square" data-square={square.name()} data-ground={town.ground_at(square).name}>
        layer(square)
        if town.landmarks.get(square) is some(landmark) {
          <div class="landmark" aria-hidden="true">
            <SymbolIcon symbol={landmark.symbol}/>
            <div class="label"><span>{landmark.label}</span></div>
          </div>
        }
      </div>
    }
  </div>
}

// What a line goes round: a core, the reader's own answer, or the core in the original survey.
pub type Line = solid | own | earlier

// The part of the line round `area` that runs along this square.
pub view Outline(square: Square, area: Set<Square>, line: Line = :solid) {
  if not area.has(square) { return }
  <span
    class="outline"
    class.dashed={line is :own}
    class.earlier={line is :earlier}
    class.north={ends_at(area, square, 0, -1)}
    class.east={ends_at(area, square, 1, 0)}
    class.south={ends_at(area, square, 0, 1)}
    class.west={ends_at(area, square, -1, 0)}
  ></span>
}

// A short piece of that line, to say which is which.
pub view LineSample(line: Line) {
  <span class="line-sample" class.dashed={line is :own} class.earlier={line is :earlier}></span>
}

fn ends_at(area: Set<Square>, square: Square, right: Int, down: Int) -> Bool {
  next = Square.at(square.column + right, square.row + down) else return true
  not area.has(next)
}

// What a screen reader calls a square, such as "C3, Market" or "F4, water".
pub fn describe(town: Plan, square: Square) -> Text {
  var words: List<Text> = [square.name()]
  if town.landmarks.get(square) is some(landmark) { words.push(landmark.label) }
  if town.ground_at(square) is not :block { words.push(town.ground_at(square).name) }
  words.join(", ")
}

pub view SymbolIcon(symbol: Symbol) {
  <Icon
    name={match symbol {
      :pin => icons.map_pin
      :station => icons.train_front
      :school => icons.graduation_cap
      :shop => icons.store
      :cafe => icons.coffee
      :worship => icons.bell
      :civic => icons.landmark
      :hospital => icons.hospital
      :works => icons.factory
      :trees => icons.trees
      :harbor => icons.anchor
    }}
  />
}
