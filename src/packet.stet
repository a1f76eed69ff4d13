// A probe's packet. It's always 40 bytes, and its numbers are unsigned and big-endian.
//
//   offset  size
//        0     2  the start mark, A5 47
//        2     4  the probe's id
//        6     4  its boot count, which goes up each time that it restarts
//       10     4  the sequence number, which rolls over to zero
//       14     4  when it measured, in seconds since 1970 UTC
//       18     1  which channels it measured, with bit 0 for channel 0
//       19    16  two bytes of raw counts for each of the channels 0 to 7
//       35     4  the CRC-32 of bytes 0 to 34
//       39     1  the end mark, 0A
//
// The end mark isn't one of the start mark's bytes. So a packet that has lost a byte can't be
// completed by the first byte of the next one, as one in 256 would be if the checksum came last.

must not panic

import crc

pub const size = 40
pub const channel_count = 8

const start_mark = 0xa547
const end_mark = 0x0a
const checksum_at = 35

pub type Channel = Int where 0 <= it < channel_count

pub data Packet {
  probe: u32,
  boot: u32,
  sequence: u32,
  measured_at: Moment,
  counts: [u16?; channel_count],  // A channel that wasn't measured has none.
}

// Whether these bytes are exactly one undamaged packet.
pub spec fn is_intact(bytes: [u8]) -> Bool {
  bytes.size == 40
    and bytes[0] == 0xa5
    and bytes[1] == 0x47
    and bytes[39] == 0x0a
    and bytes.load_be32(35) == crc.crc32_of(0, bytes[..35])
}

// Whether a packet's fields are the ones in these bytes, by the layout above.
pub spec fn Packet.is_read_from(self, bytes: [u8]) -> Bool {
  bytes.size == 40
    and @probe == big_endian(bytes[2..6])
    and @boot == big_endian(bytes[6..10])
    and @sequence == big_endian(bytes[10..14])
    and @measured_at.micros() == big_endian(bytes[14..18]) * 1_000_000
    and every channel in 0..8 {
      is_measured = Int(bytes[18]) / (1 << channel) % 2 == 1
      slot = bytes[19 + 2 * channel..21 + 2 * channel]
      if @counts[channel] is some(counts) {
        is_measured and counts == big_endian(slot)
      } else {
        not is_measured
      }
    }
}

pub fn decode(bytes: [u8]) -> Packet? {
  claim (result is not none) == is_intact(bytes)
  claim if result is some(found) { found.is_read_from(bytes) }

  if bytes.size != size { return none }
  if bytes.load_be16(0) != start_mark or bytes[size - 1] != end_mark { return none }
  if bytes.load_be32(checksum_at) != crc.crc32(0, bytes[..checksum_at]) { return none }

  var counts: [u16?; channel_count] = [none; channel_count]
  for channel in 0..channel_count {
    if (bytes[18] >> channel) & 1 == 1 { counts[channel] = bytes.load_be16(19 + 2 * channel) }
  }

  Packet {
    probe: bytes.load_be32(2),
    boot: bytes.load_be32(6),
    sequence: bytes.load_be32(10),
    measured_at: Moment.from_seconds(bytes.load_be32(14)),
    counts,
  }
}

// Damage to any one byte of a packet is always noticed.
pub proof fn changed_byte_is_noticed(bytes: [u8], at: Int, byte: u8) {
  require is_intact(bytes), 0 <= at < bytes.size, byte != bytes[at]
  claim not is_intact(bytes.with_item_at(at, byte))

  if at < 35 { crc.crc32_shows_change(0, bytes[..35], at, byte) }
}
