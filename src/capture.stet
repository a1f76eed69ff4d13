// Finds the packets in a capture, which is the bytes that a receiver heard, with nothing added.

import ./packet { Packet }

// The bytes from start up to, but not including, end.
pub data Span { start: Size, end: Size }

pub type Piece = packet(offset: Size, Packet) | damage(Span)

pub spec fn has_packet_at(capture: [u8], offset: Int) -> Bool {
  0 <= offset <= capture.size - packet.size
    and packet.is_intact(capture[offset..offset + packet.size])
}

// Returns where each intact packet starts.
//
// This tries every offset, even inside a packet that it has just found. If it skipped those, damage
// that happened to pass for a packet could hide the start of a good one.
pub fn packet_offsets(capture: [u8]) -> List<Size> {
  claim every offset: Size { result.has(offset) == has_packet_at(capture, offset) }
  claim every i in 1..result.size { result[i - 1] < result[i] }
  claim terminates
  claim never panics

  var offsets = List<Size>()
  for offset in 0..=capture.size - packet.size {
    if packet.decode(capture[offset..offset + packet.size]) is not none { offsets.push(offset) }
  }

  offsets
}

// Visits, in order, each intact packet and each stretch of bytes that belongs to none.
pub fn each_piece<E>(capture: [u8], visit: fn(Piece) fails E) {
  var covered: Size = 0
  for offset in packet_offsets(capture) {
    if covered < offset { visit(:damage(Span { start: covered, end: offset })) }
    covered = offset + packet.size
    found = packet.decode(capture[offset..covered]) else panic("it decoded a moment ago")
    visit(:packet(offset, found))
  }

  if covered < capture.size { visit(:damage(Span { start: covered, end: capture.size })) }
}
