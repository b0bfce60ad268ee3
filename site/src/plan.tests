test "up to 30 pallets for up to nine stops stand apart, and within the scene" {
  (size, stop_count) = (each(1, 23, 24, 25, 26, 30), each(2..=9))
  manifest = List.filled_by(size, index => {
    Pallet { stop: 1 + index % stop_count, letter: Char(u8(65 + index / stop_count)) }
  })

  side = 58.0 * warehouse_scale
  poses =
    manifest.flat_map(one => [Place.dock, Place.picking].map(place => pose(manifest, one, place)))
  for index, a in poses {
    expect a.x + side / 2.0 <= F64(width) and a.y + side / 2.0 <= F64(height)
    for b in poses[..index] { expect max((a.x - b.x).abs(), (a.y - b.y).abs()) > side }
  }
}
