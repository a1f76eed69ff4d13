// Makes packets for the tests, as a probe would.
import crc
import ./freshness { LastPacket, Position, State }
import ./packet { Packet }

// A Packet whose time fits in the layout, so that tests can generate one.
pub data Sample {
  probe: u32 = 7,
  boot: u32 = 1,
  sequence: u32 = 0,
  seconds: u32 = 1_772_366_400,  // 2026-03-01T12:00:00Z
  counts: [u16?; 8] = [1000, none, none, none, none, none, none, none],
}

pub fn Sample.packet(self) -> Packet {
  Packet {
    probe: @probe,
    boot: @boot,
    sequence: @sequence,
    measured_at: Moment.from_seconds(@seconds),
    counts: @counts,
  }
}

pub fn capture_of(samples: [Sample]) -> List<u8> { samples.flat_map(sample => sample.bytes()) }

pub fn state_of(samples: [Sample]) -> State {
  Map.of(samples, sample => (sample.probe, sample.remembered()))
}

fn Sample.remembered(self) -> LastPacket {
  LastPacket {
    position: Position { boot: @boot, sequence: @sequence },
    measured_at: Moment.from_seconds(@seconds),
  }
}

pub fn Sample.bytes(self) -> List<u8> {
  var bytes: List<u8> = [0xa5, 0x47]
  for number in [@probe, @boot, @sequence, @seconds] { bytes.put_be32(number) }

  var mask = u8(0)
  for channel, counts in @counts {
    if counts is not none { mask |= u8(1) << channel }
  }

  bytes.push(mask)
  for counts in @counts { bytes.put_be16(counts else 0) }
  bytes.put_be32(crc.crc32(0, bytes))
  bytes.push(0x0a)
  bytes
}
