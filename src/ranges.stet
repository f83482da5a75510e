// What a joint asks of a welder, and how far a test piece reaches.
import json { Json }

pub type Process = mma | mig | mag | flux_cored | tig | gas
pub type Position = flat | horizontal | vertical_up | vertical_down | overhead

pub type Millimeters = Decimal(2)
pub type Thickness = Millimeters where 0.01 <= it <= 1_000
pub type Percent = Int where 1 <= it <= 10_000

pub type Processes = List<Process> where 1 <= it.size <= 20
pub type Positions = List<Position> where 1 <= it.size <= 20

// One end of a thickness range: a fixed size, or a share of the test piece's thickness.
pub type Bound = mm(Thickness) | percent(Percent)

// The test piece that a standard asks for.
pub data Piece is Json {
  process: Process,
  position: Position,
  min_mm: Thickness,
  max_mm: Thickness,
} where min_mm <= max_mm, "has a min_mm that's over its max_mm"

// What passing that test piece qualifies someone for.
pub data Reach is Json {
  processes: Processes,
  positions: Positions,
  thinnest: Bound,
  thickest: Bound,
}

pub fn Piece.admits(self, thickness: Thickness) -> Bool { @min_mm <= thickness <= @max_mm }

// Whether everyone who passes `piece` would be qualified to weld that same piece again. A standard
// that says otherwise has a slip in it, such as two bounds that were swapped.
pub fn Reach.includes(self, piece: Piece) -> Bool {
  starts_low_enough = match @thinnest {
    :mm(size) => size <= piece.min_mm
    :percent(share) => share <= 100
  }

  ends_high_enough = match @thickest {
    :mm(size) => size >= piece.max_mm
    :percent(share) => share >= 100
  }

  @processes.has(piece.process)
    and @positions.has(piece.position)
    and starts_low_enough
    and ends_high_enough
}
