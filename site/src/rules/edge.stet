// The working edge: how far down each pair of threads has come.
//
// Pins are set out like bricks. The pin in column c takes pairs c and c + 1, and sends one to each
// side in the next row. So neighbors have to keep step, but distant parts can be far apart.
//
//     pairs   0   1   2   3   4   5
//     row 0     o       o       o
//     row 1         o       o
//     row 2     o       o       o

pub const pair_count = 500
pub const column_count = pair_count - 1

pub type Column = Int where 0 <= it < column_count
pub data Pin { row: Size, column: Column } where (row + column) % 2 == 0

// `rows` has the row of the pin that each pair is waiting at.
pub type Edge { pub readonly rows: List<Size> } where rows.size == pair_count
  // The two pairs that share a column have been through the same pins in it.
  claim every column in 0..column_count {
    next_row(column, @rows[column]) == next_row(column, @rows[column + 1])
  }
  // The outermost pairs have no pin in an odd row.
  claim @rows[0] % 2 == 0 and @rows[pair_count - 1] % 2 == 0

// The first row, from `row` on, that has a pin in this column.
spec fn next_row(column: Int, row: Int) -> Int { row + (row + column) % 2 }

pub fn Edge.new() -> Edge {
  claim every pin: Pin { not result.has_had_turn(pin) }

  Edge { rows: List.filled(pair_count, 0) }
}

pub fn Edge.is_ready(self, pin: Pin) -> Bool {
  @rows[pin.column] == pin.row and @rows[pin.column + 1] == pin.row
}

pub spec fn Edge.has_had_turn(self, pin: Pin) -> Bool { @rows[pin.column] > pin.row }

// The pin in this column at which both pairs have arrived, if there is one.
pub fn Edge.ready_pin(self, column: Column) -> Pin? {
  claim every pin: Pin { (result == pin) == (pin.column == column and @is_ready(pin)) }

  row = @rows[column]
  if row != @rows[column + 1] or (row + column) % 2 != 0 { return none }
  Pin { row, column }
}

// Sends a pin's two pairs on to their next pins.
pub fn Edge.pass(edit self, pin: Pin) {
  proved require @is_ready(pin)
  claim every other: Pin {
    @has_had_turn(other) == (other == pin or (old self).has_had_turn(other))
  }

  claim @follows(old self, pin)

  @rows[pin.column] += if pin.column == 0 { 2 } else { 1 }
  @rows[pin.column + 1] += if pin.column == column_count - 1 { 2 } else { 1 }
}

// Whether this is `before`, with just this pin's two pairs moved on to their next pins.
pub spec fn Edge.follows(self, before: Edge, pin: Pin) -> Bool {
  every pair in 0..pair_count {
    @rows[pair]
      == if pin.column <= pair <= pin.column + 1 {
        pin.row + (if is_outermost(pair) { 2 } else { 1 })
      } else {
        before.rows[pair]
      }
  }
}

pub spec fn is_outermost(pair: Int) -> Bool { pair == 0 or pair == pair_count - 1 }

// No pin has its turn twice, or before a higher one that needs either of its pairs.
pub proof fn never_out_of_turn(edge: Edge, pin: Pin, higher: Pin) {
  require edge.is_ready(pin)
  claim not edge.has_had_turn(pin)
  claim if higher.row < pin.row and (higher.column - pin.column).abs() <= 1 {
    edge.has_had_turn(higher)
  }
}

// The work never gets stuck, since a pair that's farthest behind always has its pin ready.
pub proof fn never_stuck(edge: Edge, pair: Int) {
  require 0 <= pair < pair_count
  require every row in edge.rows { edge.rows[pair] <= row }

  spec row = edge.rows[pair]
  claim edge.is_ready(Pin { row, column: pair - (row + pair) % 2 })
}
