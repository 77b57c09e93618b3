// All that's drawn in a map's squares, and the samples that explain it. It's in one file so that
// one style sheet, square_look.css, has the whole look.
import icons { Icon }
import ../../share/grid { Square }
import ../../share/plan { Plan, Symbol }
import ../../share/tally { Zone }
import ./showing { Showing }

// ## Ground and landmarks

// `layer` is drawn in each square, over its ground and under its landmark.
pub view Squares(town: Plan, layer: view(Square)) {
  <div class="squares">
    for square in town.grid.squares() key square.name() {
      <div class="square" data-square={square.name()} data-ground={town.ground_at(square).name}>
        layer(square)
        if town.landmarks.get(square) is some(landmark) {
          <div class="landmark" aria-hidden="true">
            <SymbolIcon symbol={landmark.symbol}/>
            <div class="label"><span>{landmark.label}</span></div>
          </div>
        }
      </div>
    }
  </div>
}

pub view SymbolIcon(symbol: Symbol) {
  <Icon
    name={match symbol {
      :pin => icons.map_pin
      :station => icons.train_front
      :school => icons.graduation_cap
      :shop => icons.store
      :cafe => icons.coffee
      :worship => icons.bell
      :civic => icons.landmark
      :hospital => icons.hospital
      :works => icons.factory
      :trees => icons.trees
      :harbor => icons.anchor
    }}
  />
}

// ## Ticks and shading

// A stray square is cut off from the rest of the answer.
pub view Tick(is_stray: Bool) { <span class="tick" class.stray={is_stray}></span> }

pub view Shade(shown: Showing, square: Square, has_count: Bool = false, ...span) {
  heart = shown.heart_at(square)?.number
  count = shown.counted.count(square)
  <span
    class="shade"
    class.heart={heart is not none}
    data-zone={shown.counted.zone(square).name}
    data-meaning={heart else shown.meaning_outside_hearts()}
    style.--share="{100 * count / max(1, shown.counted.answered)}%"
    ...
  >
    if has_count { <span class="count">"{count}"</span> }
  </span>
}

// A heart's number, in a corner of the square.
pub view HeartPin(number: Int) {
  <span class="pin" aria-hidden="true"><MeaningNumber number={number}/></span>
}

pub view MeaningNumber(number: Int) {
  <span class="meaning-number" data-meaning={number}>"{number}"</span>
}

// ## Outlines

// What a line goes round. The earlier core is the one in the survey that this was copied from.
pub type Line = ticks | core | own_answer | earlier_core

// The part of the line round `area` that runs along this square.
pub view Outline(square: Square, area: Set<Square>, line: Line) {
  if not area.has(square) { return }
  <span
    class="outline"
    data-line={line.name}
    class.north={ends_at(area, square, 0, -1)}
    class.east={ends_at(area, square, 1, 0)}
    class.south={ends_at(area, square, 0, 1)}
    class.west={ends_at(area, square, -1, 0)}
  ></span>
}

fn ends_at(area: Set<Square>, square: Square, right: Int, down: Int) -> Bool {
  next = Square.at(square.column + right, square.row + down) else return true
  not area.has(next)
}

// ## Samples
// A swatch is a sample of a square, and a line sample is a short piece of an outline.

// It has that meaning's color, or is gray for none. The core's has the core's line.
pub view ZoneSwatch(zone: Zone, meaning: Int? = 1) {
  <span
    class="swatch"
    class.lined={zone is :core}
    data-zone={zone.name}
    data-meaning={meaning}
  ></span>
}

pub view UnshadedCoreSwatch() { <span class="swatch lined"></span> }

pub view HeartSwatch(meaning: Int) { <span class="swatch rimmed" data-meaning={meaning}></span> }

pub view LineSample(line: Line) { <span class="line-sample" data-line={line.name}></span> }
