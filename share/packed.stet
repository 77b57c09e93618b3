// An answer with one bit for each square, so that a whole town's answers fit in memory at once.
import ./grid { Square }
import ./patch { Patch }

pub type Packed { rows: [u16; grid.max_side], pub readonly patch: ProofOnly<Patch> }
  claim every square: Square { is_set(@rows, square) == @patch.has(square) }
  claim not @patch.is_empty()

pub fn Packed.of(patch: Patch) -> Packed {
  claim identical(result.patch, patch)

  var rows = [u16(0); grid.max_side]
  for square in patch { rows[square.row] |= 1 << square.column }
  Packed { rows, patch: proof_only(patch) }
}

pub fn Packed.has(self, square: Square) -> Bool {
  claim result == @patch.has(square)

  is_set(@rows, square)
}

fn is_set(rows: [u16; grid.max_side], square: Square) -> Bool {
  (rows[square.row] >> square.column) & 1 == 1
}
