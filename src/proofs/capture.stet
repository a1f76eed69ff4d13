// The inductions behind capture.stet's claims. Each follows the search from some offset to the end.
part of capture

proof fn gap_has_no_pieces(capture: [u8], covered: Size, start: Size, end: Size) {
  require start <= end <= capture.size
  require every offset in start..end { not has_packet_at(capture, offset) }
  decreases end - start
  claim pieces_from(capture, covered, start) == pieces_from(capture, covered, end)

  if start < end { gap_has_no_pieces(capture, covered, start + 1, end) }
}

// What `covered` becomes once the search has tried this offset.
spec fn covered_after(capture: [u8], covered: Size, at: Size) -> Size {
  if has_packet_at(capture, at) { at + 40 } else { covered }
}

proof fn packets_from(capture: [u8], covered: Size, at: Size) {
  decreases capture.size - at
  claim every piece in pieces_from(capture, covered, at) {
    if piece is :packet(offset, found) { packet_at(capture, offset) == found }
  }

  if at < capture.size {
    packets_from(capture, covered_after(capture, covered, at), at + 1)
  }
}

proof fn packet_is_reached(capture: [u8], covered: Size, at: Size, offset: Size) {
  require at <= offset
  decreases capture.size - at
  claim if packet_at(capture, offset) is some(found) {
    pieces_from(capture, covered, at).has(:packet(offset, found))
  }

  if at < offset and at < capture.size {
    packet_is_reached(capture, covered_after(capture, covered, at), at + 1, offset)
  }
}

proof fn byte_is_reached(capture: [u8], covered: Size, at: Size, byte: Size) {
  require covered <= byte < capture.size
  decreases capture.size - at
  claim any piece in pieces_from(capture, covered, at) { piece.start() <= byte < piece.end() }

  if at < capture.size and covered_after(capture, covered, at) <= byte {
    byte_is_reached(capture, covered_after(capture, covered, at), at + 1, byte)
  }
}

proof fn order_from(capture: [u8], covered: Size, at: Size) {
  spec rest = pieces_from(capture, covered, at)

  decreases capture.size - at

  claim every piece in rest {
    min(covered, at) <= piece.start() < piece.end() <= capture.size
  }

  claim every i in 1..rest.size { rest[i - 1].start() < rest[i].start() }

  if at < capture.size {
    order_from(capture, covered_after(capture, covered, at), at + 1)
  }
}

proof fn damage_from(capture: [u8], covered: Size, at: Size) {
  spec rest = pieces_from(capture, covered, at)

  require every offset in covered - 39..at { not has_packet_at(capture, offset) }
  decreases capture.size - at

  claim every piece in rest {
    if piece is :damage(span) {
      every offset in span.start - 39..span.end { not has_packet_at(capture, offset) }
    }
  }

  claim every i in 1..rest.size { rest[i - 1] is :packet(_, _) or rest[i] is :packet(_, _) }

  if at < capture.size {
    damage_from(capture, covered_after(capture, covered, at), at + 1)
  }
}
