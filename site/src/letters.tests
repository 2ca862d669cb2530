// Links that have been sent have to go on meaning the same pieces.
test "every piece has its own letter, and nothing else is read as a piece" {
  code = "BTKMJOSFANYPCWHGiwr"
  expect write_tray(pieces) == code and read_tray(code) == pieces
  for byte in 0..256 {
    expect (piece_for(u8(byte)) is not none) == code.bytes.has(u8(byte))
  }
}

test "a drawing is the same map as its code" {
  drawing = "^ * ~\n ! B{" .".repeat(160)}"
  expect read_valley("rwixB{"s".repeat(160)}") == read_drawing(drawing)
}
