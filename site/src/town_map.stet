// Frames a survey's squares as a map: large, with its row and column names and its key, or small.
import ../../share/grid { column_name, Square }
import ../../share/plan { Plan }
import ./square_look { Squares, SymbolIcon }

// `layer` is drawn in each square, over its ground and under its landmark.
pub view TownMap(town: Plan, label: Str, layer: view(Square)) {
  <figure aria-label={label} style.--columns="{town.grid.columns}" style.--rows="{town.grid.rows}">
    <div class="atlas">
      <div class="column-names" aria-hidden="true">
        for column in 0..town.grid.columns { <span>{column_name(column)}</span> }
      </div>
      <div class="row-names" aria-hidden="true">
        for row in 1..=town.grid.rows { <span>"{row}"</span> }
      </div>
      <Squares town={town} layer={layer}/>
    </div>
    <ul class="key" aria-label="Landmarks">
      for (square, landmark) in town.landmarks_in_reading_order() key square.name() {
        <li>
          <SymbolIcon symbol={landmark.symbol}/>{landmark.label}<small>{square.name()}</small>
        </li>
      }
    </ul>
  </figure>
}

// A small picture of the map, with no words.
pub view Thumbnail(town: Plan, layer: view(Square)) {
  <div
    class="thumbnail"
    aria-hidden="true"
    style.--columns="{town.grid.columns}"
    style.--rows="{town.grid.rows}"
  >
    <Squares town={town} layer={layer}/>
  </div>
}

// What a screen reader calls a square, such as "C3, Market" or "F4, water".
pub fn describe(town: Plan, square: Square) -> Text {
  var words: List<Text> = [square.name()]
  if town.landmarks.get(square) is some(landmark) { words.push(landmark.label) }
  if town.ground_at(square) is not :block { words.push(town.ground_at(square).name) }
  words.join(", ")
}
