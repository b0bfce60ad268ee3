// Where things stand in the view from above. The trailer's nose is at the left.
import ./floor { Place, Spot }
import ./pallets { Pallet }

pub const width = 1120
pub const height = 440
pub const dock_y = 334.0
pub const picking_y = 404.0

// The warehouse is drawn at a smaller scale than the trailer, so that a whole load fits in a row.
pub const warehouse_scale = 0.6

// The heading is in degrees, and is the way that a forklift faces when it holds a pallet here.
pub data Pose { x: F64, y: F64, scale: F64, heading: F64 }

pub fn in_trailer(spot: Spot) -> Pose {
  y = if spot.lane == :right { 85.0 } else { 159.0 }
  Pose { x: 186.0 + 70.0 * F64(spot.row), y, scale: 1.0, heading: -180.0 }
}

const bay_width = 40
const stop_gap = 10
const dock_length = 970  // This is how far the last bay may be from the first.
const dock_zigzag = [312.0, 348.0]
const picking_zigzag = [386.0, 422.0]

// In the warehouse, each pallet has a bay of its own, in the order that they should be loaded. If
// they won't fit in a row, they close up and zigzag.
pub fn pose(manifest: [Pallet], pallet: Pallet, place: Place) -> Pose {
  if place is :aboard(spot) { return in_trailer(spot) }
  route = pallets.route(manifest)
  ahead = manifest.count(other => (-other.stop, other.letter) < (-pallet.stop, pallet.letter))
  along = bay_width * ahead + stop_gap * route.count(stop => stop > pallet.stop)
  row_length = bay_width * (manifest.size - 1) + stop_gap * (route.size - 1)
  (row_y, zigzag) = if place == :dock { (dock_y, dock_zigzag) } else { (picking_y, picking_zigzag) }
  Pose {
    x: F64(118 + along * dock_length / max(row_length, dock_length)),
    y: if row_length <= dock_length { row_y } else { zigzag[ahead % 2] },
    scale: warehouse_scale,
    heading: 90.0,
  }
}
