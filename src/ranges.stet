// What a joint asks of a welder, and how far a test piece reaches.
import json { Json }

pub type Process = mma | mig | mag | flux_cored | tig | gas
pub type Position = flat | horizontal | vertical_up | vertical_down | overhead

pub type Millimeters = Decimal(2)
pub type Thickness = Millimeters where 0.01 <= it <= 1_000
pub type Percent = Int where 1 <= it <= 10_000

pub type Processes = List<Process> where 1 <= it.size <= 20
pub type Positions = List<Position> where 1 <= it.size <= 20
pub type Thicknesses = List<Thickness> where 1 <= it.size <= 20

// One end of a thickness range: a fixed size, or a share of the test piece's thickness.
pub type Bound = mm(Thickness) | percent(Percent)

// The test piece that a standard asks for.
pub data Piece is Json {
  process: Process,
  position: Position,
  min_mm: Thickness,
  max_mm: Thickness,
} where min_mm <= max_mm, "has a min_mm that's over its max_mm"

// What passing that test piece qualifies someone for.
pub data Reach is Json {
  processes: Processes,
  positions: Positions,
  thinnest: Bound,
  thickest: Bound,
}

pub fn Piece.admits(self, thickness: Thickness) -> Bool { @min_mm <= thickness <= @max_mm }

// Whether everyone who passes `piece` would be qualified to weld that same piece again. A standard
// that says otherwise has a slip in it, such as two bounds that were swapped.
pub fn Reach.includes(self, piece: Piece) -> Bool {
  starts_low_enough = match @thinnest {
    :mm(size) => size <= piece.min_mm
    :percent(share) => share <= 100
  }

  ends_high_enough = match @thickest {
    :mm(size) => size >= piece.max_mm
    :percent(share) => share >= 100
  }

  @processes.has(piece.process)
    and @positions.has(piece.position)
    and starts_low_enough
    and ends_high_enough
}

// The features of a joint. It may join parts of several thicknesses, run through several positions,
// and take one process for its root and another for its fill.
pub data Features is Json {
  processes: Processes,
  positions: Positions,
  thicknesses_mm: Thicknesses,
}

// What one passed test piece qualifies someone for. Both ends are included.
pub data Range is Json {
  processes: Processes,
  positions: Positions,
  min_mm: Millimeters,
  max_mm: Millimeters,
}

pub fn Range.covers(self, joint: Features) -> Bool {
  claim result
    == (every process in joint.processes { @processes.has(process) }
      and every position in joint.positions { @positions.has(position) }
      and every thickness in joint.thicknesses_mm { @min_mm <= thickness <= @max_mm })

  joint.processes.all(process => @processes.has(process))
    and joint.positions.all(position => @positions.has(position))
    and joint.thicknesses_mm.all(thickness => @min_mm <= thickness <= @max_mm)
}

// The bound for a piece of that thickness, exactly, in ten-thousandths of a millimeter.
spec fn exact(bound: Bound, tested: Thickness) -> Int {
  match bound {
    :mm(size) => size.units * 100
    :percent(share) => tested.units * share
  }
}

// The range that's earned by passing a piece of that thickness. Its ends are rounded inward.
pub fn Reach.range_for(self, tested: Thickness) -> Range {
  claim result.processes == @processes and result.positions == @positions

  // Rounding neither lets in a thickness that the standard doesn't, nor shuts one out.
  claim every size: Thickness {
    (result.min_mm <= size <= result.max_mm)
      == (exact(@thinnest, tested) <= size.units * 100 <= exact(@thickest, tested))
  }

  min_mm: Millimeters = match @thinnest {
    :mm(size) => size
    :percent(share) => Millimeters.units((tested.units * share).ceil_div(100))
  }

  max_mm: Millimeters = match @thickest {
    :mm(size) => size
    :percent(share) => Millimeters.units(tested.units * share / 100)
  }

  Range { processes: @processes, positions: @positions, min_mm, max_mm }
}

// A standard that's accepted never leaves a student unqualified for the piece that they passed.
pub proof fn passed_piece_is_covered(reach: Reach, piece: Piece, tested: Thickness) {
  require reach.includes(piece), piece.admits(tested)
  claim reach.range_for(tested).min_mm <= tested <= reach.range_for(tested).max_mm
  claim reach.range_for(tested).processes.has(piece.process)
  claim reach.range_for(tested).positions.has(piece.position)
}
