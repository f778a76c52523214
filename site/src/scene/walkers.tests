test "nobody walks through a building on the way to their door" (space: Space, door: Space) {
  corners = path(space, door)[..5].list()
  for meters in 0..1000 {
    at = along_path(corners, F32(meters)) else break
    expect layout.within_block(at).max_abs_component() > layout.lot_radius
  }
}
