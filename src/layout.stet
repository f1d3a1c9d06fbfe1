// A layout that was handed to an operator.
import ./ganging { Placement }
import ./vinyl { Extent }

pub data Layout {
  roll: Text,
  length: Extent,
  placements: List<Placement>,
  claimed_by: Text,
  claimed_at: Moment,
}
