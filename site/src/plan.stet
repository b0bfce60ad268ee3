// Where things stand in the view from above. The trailer's nose is at the left.
import ./floor { Place, Spot }
import ./pallets { Pallet }

pub const width = 1120
pub const height = 440
pub const dock_y = 334.0
pub const picking_y = 404.0

// The warehouse is drawn at a smaller scale than the trailer, so that a whole load fits in a row.
pub const warehouse_scale = 0.6

// The heading is in degrees, and is the way that a forklift faces when it holds a pallet here.
pub data Pose { x: F64, y: F64, scale: F64, heading: F64 }

pub fn in_trailer(spot: Spot) -> Pose {
  y = if spot.lane == :right { 85.0 } else { 159.0 }
  Pose { x: 186.0 + 70.0 * F64(spot.row), y, scale: 1.0, heading: -180.0 }
}

// Each pallet has a bay of its own, in the order that they should be loaded.
pub fn bay_x(manifest: [Pallet], pallet: Pallet) -> F64 {
  ahead = manifest.count(other => (-other.stop, other.letter) < (-pallet.stop, pallet.letter))
  F64(118 + 40 * ahead + 10 * (pallets.stop_count - pallet.stop))
}

pub fn pose(manifest: [Pallet], pallet: Pallet, place: Place) -> Pose {
  if place is :aboard(spot) { return in_trailer(spot) }
  y = if place == :dock { dock_y } else { picking_y }
  Pose { x: bay_x(manifest, pallet), y, scale: warehouse_scale, heading: 90.0 }
}
