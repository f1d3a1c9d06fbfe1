// A layout that was handed to an operator.
import ./ganging { PieceId, Placement }
import ./vinyl { Extent }

// What came off the cutter. Every piece that isn't spoiled was cut.
pub data Report { at: Moment, spoiled: List<PieceId> }

// It's open until it has a report.
pub data Layout {
  roll: Text,
  length: Extent,
  placements: List<Placement>,
  claimed_by: Text,
  claimed_at: Moment,
  report: Report? = none,
}

pub fn Layout.piece_ids(self) -> Set<PieceId> { Set.of(@placements.map(placed => placed.id)) }
