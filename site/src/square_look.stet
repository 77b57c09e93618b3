// All that's drawn in a map's squares, and the samples that explain it. It's in one file so that
// one style sheet, square_look.css, has the whole look.
import icons { Icon }
import ../../share/grid { Square }
import ../../share/plan { Plan, Symbol }
import ../../share/tally { Tally, Zone }

// ## Ground and landmarks

// `layer` is drawn in each square, over its ground and under its landmark.
pub view Squares(town: Plan, layer: view(Square)) {
  <div class="squares">
    for square in town.grid.squares() key square.name() {
      <div class="square" data-square={square.name()} data-ground={town.ground_at(square).name}>
        layer(square)
        if town.landmarks.get(square) is some(landmark) {
          <div class="landmark" aria-hidden="true">
            <SymbolIcon symbol={landmark.symbol}/>
            <div class="label"><span>{landmark.label}</span></div>
          </div>
        }
      </div>
    }
  </div>
}

pub view SymbolIcon(symbol: Symbol) {
  <Icon
    name={match symbol {
      :pin => icons.map_pin
      :station => icons.train_front
      :school => icons.graduation_cap
      :shop => icons.store
      :cafe => icons.coffee
      :worship => icons.bell
      :civic => icons.landmark
      :hospital => icons.hospital
      :works => icons.factory
      :trees => icons.trees
      :harbor => icons.anchor
    }}
  />
}

// ## Ticks and shading
// Meanings are numbered from 1.

// A stray square is cut off from the rest of the answer.
pub view Tick(is_stray: Bool) { <span class="tick" class.stray={is_stray}></span> }

// A block takes the color of `meaning`, or is gray if that's none.
pub view Shade(
  counted: Tally,
  square: Square,
  meaning: Int?,
  is_heart: Bool,
  shows_count: Bool = false,
  ...span,
) {
  <span
    class="shade"
    class.heart={is_heart}
    data-zone={counted.zone(square).name}
    data-meaning={meaning}
    style.--share="{100 * counted.count(square) / max(1, counted.answered)}%"
    ...
  >
    if shows_count { <span class="count">"{counted.count(square)}"</span> }
  </span>
}

// A heart's number, in a corner of the square.
pub view HeartPin(number: Int) {
  <span class="pin" aria-hidden="true"><MeaningNumber number={number}/></span>
}

pub view MeaningNumber(number: Int) {
  <span class="meaning-number" data-meaning={number}>"{number}"</span>
}

// ## Outlines

// What a line goes round. The earlier core is the one in the survey that this was copied from.
pub type Line = ticks | core | own_answer | earlier_core

// The part of the line round `area` that runs along this square.
pub view Outline(square: Square, area: Set<Square>, line: Line) {
  if not area.has(square) { return }
  <span
    class="outline"
    data-line={line.name}
    class.north={ends_at(area, square, 0, -1)}
    class.east={ends_at(area, square, 1, 0)}
    class.south={ends_at(area, square, 0, 1)}
    class.west={ends_at(area, square, -1, 0)}
  ></span>
}

fn ends_at(area: Set<Square>, square: Square, right: Int, down: Int) -> Bool {
  next = Square.at(square.column + right, square.row + down) else return true
  not area.has(next)
}

// ## Samples
// A swatch is a sample of a square, and a line sample is a short piece of an outline.

// Its color is chosen as a Shade's is, and the core's has the core's line.
pub view ZoneSwatch(zone: Zone, meaning: Int? = 1) {
  <span
    class="swatch"
    class.lined={zone is :core}
    data-zone={zone.name}
    data-meaning={meaning}
  ></span>
}

pub view UnshadedCoreSwatch() { <span class="swatch lined"></span> }

pub view HeartSwatch(meaning: Int) { <span class="swatch rimmed" data-meaning={meaning}></span> }

pub view LineSample(line: Line) { <span class="line-sample" data-line={line.name}></span> }
