import codec
import ./fake_probe { Sample }

// These bytes were made with Python's struct and zlib. Channel 1 has counts but isn't in the mask.
test "a packet from another encoder" {
  hex = "a5470102030400000005fffffffe69a42a408503e8004d00000000000000000000ffff6db3e2ce0a"
  bytes = codec.from_hex(hex) else panic("that's hex")
  expect decode(bytes) == Packet {
    probe: 0x0102_0304,
    boot: 5,
    sequence: 0xffff_fffe,
    measured_at: Moment.from_seconds(1_772_366_400),
    counts: [1000, none, 0, none, none, none, none, 65535],
  }
}

test "decoding gives what the probe sent" (sample: Sample) {
  expect decode(sample.bytes()) == sample.packet()
}

test "any two flipped bits are noticed" {
  intact = Sample {}.bytes()
  for first in 0..size * 8 {
    for second in 0..first {
      var bytes = copy intact
      for bit in [first, second] { bytes[bit / 8] ^= u8(1) << (bit % 8) }
      expect decode(bytes) is none
    }
  }
}

test "bytes that are too few or too many aren't a packet" {
  bytes = Sample {}.bytes()
  for kept in 0..size { expect decode(bytes[..kept]) is none }
  expect decode(bytes + [0x0a]) is none
}
