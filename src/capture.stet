// Finds the packets in a capture, which is the bytes that a receiver heard, with nothing added.

part proofs/capture

import ./packet { Packet }

// The bytes from start up to, but not including, end.
pub data Span { start: Size, end: Size }

pub type Piece = packet(offset: Size, Packet) | damage(Span)

pub spec fn has_packet_at(capture: [u8], offset: Int) -> Bool {
  0 <= offset <= capture.size - packet.size
    and packet.is_intact(capture[offset..offset + packet.size])
}

// Returns where each intact packet starts.
//
// This tries every offset, even inside a packet that it has just found. If it skipped those, damage
// that happened to pass for a packet could hide the start of a good one.
pub fn packet_offsets(capture: [u8]) -> List<Size> {
  claim every offset: Size { result.has(offset) == has_packet_at(capture, offset) }
  claim every i in 1..result.size { result[i - 1] < result[i] }
  claim terminates
  claim never panics

  var offsets = List<Size>()
  for offset in 0..=capture.size - packet.size {
    if packet.decode(capture[offset..offset + packet.size]) is not none { offsets.push(offset) }
  }

  offsets
}

// All that's in a capture: each intact packet, and each stretch of bytes that belongs to none.
pub spec fn pieces_of(capture: [u8]) -> [Piece] { pieces_from(capture, 0, 0) }

// The pieces that a search from `at` finds, when the bytes before `covered` are accounted for.
spec fn pieces_from(capture: [u8], covered: Size, at: Size) -> [Piece] {
  decreases capture.size - at

  if at >= capture.size { return damage_between(covered, capture.size) }
  found = packet_at(capture, at) else return pieces_from(capture, covered, at + 1)
  damage_between(covered, at) + [Piece.packet(at, found)] + pieces_from(capture, at + 40, at + 1)
}

spec fn packet_at(capture: [u8], offset: Size) -> Packet? {
  opaque

  claim (result is not none) == has_packet_at(capture, offset)
  claim if result is some(found) { found.is_read_from(capture[offset..offset + 40]) }

  if offset + 40 <= capture.size { packet.decode(capture[offset..offset + 40]) } else { none }
}

spec fn damage_between(start: Size, end: Size) -> [Piece] {
  if start < end { [:damage(Span { start, end })] } else { [] }
}

// Yields a capture's pieces one at a time, since a list of them would be larger than the capture.
pub type Pieces { capture: [u8], offsets: List<Size>, packets_done: Size = 0, covered: Size = 0 }
  claim @packets_done <= @offsets.size
  claim every offset: Size { @offsets.has(offset) == has_packet_at(@capture, offset) }
  claim every i in 0..@offsets.size {
    every j in 0..i { @offsets[j] < @offsets[i] }
  }

pub fn pieces(capture: [u8]) -> Pieces {
  claim result.remaining() == pieces_of(capture)

  Pieces { capture, offsets: packet_offsets(capture) }
}

pub spec fn Pieces.remaining(self) -> [Piece] {
  pieces_from(
    @capture,
    @covered,
    if @packets_done == 0 { 0 } else { @offsets[@packets_done - 1] + 1 },
  )
}

pub Pieces is Iterator {
  fn next(edit self) -> Piece? {
    claim if result is some(piece) {
      (old self).remaining() == [piece] + @remaining()
    } else {
      (old self).remaining().size == 0 and @remaining().size == 0
    }

    claim never panics

    offset = @offsets.get(@packets_done) else @capture.size
    proof {
      from = if @packets_done == 0 { 0 } else { @offsets[@packets_done - 1] + 1 }
      gap_has_no_pieces(@capture, @covered, from, offset)
      gap_has_no_pieces(@capture, offset, from, offset)
    }

    if @covered < offset {
      span = Span { start: @covered, end: offset }
      @covered = offset
      return :damage(span)
    }

    if @packets_done == @offsets.size { return none }
    @packets_done += 1
    @covered = offset + packet.size
    found = packet.decode(@capture[offset..@covered]) else panic("it decoded a moment ago")
    :packet(offset, found)
  }
}

// Damage never costs a good packet, and nothing else is taken for one.
pub proof fn packets_are_the_intact_ones(capture: [u8]) {
  spec all = pieces_of(capture)
  claim every offset: Size {
    has_packet_at(capture, offset) == any piece in all { piece is :packet(at, _) and at == offset }
  }

  claim every piece in all {
    if piece is :packet(offset, found) {
      has_packet_at(capture, offset) and found.is_read_from(capture[offset..offset + 40])
    }
  }

  packets_from(capture, 0, 0)
  prove every offset: Size {
    if has_packet_at(capture, offset) {
      any piece in all { piece is :packet(at, _) and at == offset }
    }
  } by {
    packet_is_reached(capture, 0, 0, offset)
  }
}

pub spec fn Piece.start(self) -> Int {
  match self {
    :packet(offset, _) => offset
    :damage(span) => span.start
  }
}

pub spec fn Piece.end(self) -> Int {
  match self {
    :packet(offset, _) => offset + 40
    :damage(span) => span.end
  }
}

// No byte goes unreported, and no piece comes twice or out of order.
pub proof fn pieces_cover_the_capture(capture: [u8]) {
  spec all = pieces_of(capture)
  claim every at in 0..capture.size {
    any piece in all { piece.start() <= at < piece.end() }
  }

  claim every piece in all { 0 <= piece.start() < piece.end() <= capture.size }
  claim every i in 1..all.size { all[i - 1].start() < all[i].start() }

  order_from(capture, 0, 0)
  prove every at in 0..capture.size {
    any piece in all { piece.start() <= at < piece.end() }
  } by {
    byte_is_reached(capture, 0, 0, at)
  }
}

// A stretch of damage holds no byte of an intact packet, and is never reported in two parts.
pub proof fn damage_is_only_damage(capture: [u8]) {
  spec all = pieces_of(capture)
  claim every piece in all {
    if piece is :damage(span) {
      every offset in span.start - 39..span.end { not has_packet_at(capture, offset) }
    }
  }

  claim every i in 1..all.size { all[i - 1] is :packet(_, _) or all[i] is :packet(_, _) }

  damage_from(capture, 0, 0)
}
