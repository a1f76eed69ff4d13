// What a capture should give, for report.stet's claims. None of this is built, so it can be slow.

import ./calibration { Sensor, Table }
import ./capture { Piece }
import ./freshness { Position, Verdict }
import ./notice { Notice }
import ./packet { Packet }

pub spec fn position_of(found: Packet) -> Position {
  Position { boot: found.boot, sequence: found.sequence }
}

pub spec fn last_position(accepted: [Packet], probe: u32) -> Position? {
  last = accepted.last() else return none
  if last.probe == probe {
    position_of(last)
  } else {
    last_position(accepted[..accepted.size - 1], probe)
  }
}

// A verdict depends on nothing but the last packet that was accepted from the same probe.
pub spec fn verdict_after(accepted: [Packet], found: Packet) -> Verdict {
  freshness.verdict_for(last_position(accepted, found.probe), position_of(found))
}

pub spec fn accepted(pieces: [Piece]) -> [Packet] {
  piece = pieces.last() else return []
  earlier = accepted(pieces[..pieces.size - 1])
  if piece is :packet(_, found) and verdict_after(earlier, found) is not :stale(_, _) {
    earlier + [found]
  } else {
    earlier
  }
}

// The damage, the rejected packets and the restarts, in the capture's order.
pub spec fn notices(pieces: [Piece]) -> [Notice] {
  piece = pieces.last() else return []
  earlier = pieces[..pieces.size - 1]
  notices(earlier) + match piece {
    :damage(span) => [Notice.damage(span)]
    :packet(offset, found) => match verdict_after(accepted(earlier), found) {
      :stale(staleness, last) => [Notice.rejected(offset, found, staleness, last)]
      :restarted => [Notice.restarted(offset, found)]
      :first | :fresh => []
    }
  }
}

pub spec fn damaged_bytes(pieces: [Piece]) -> Int {
  pieces.sum(piece => if piece is :damage(span) { span.end - span.start } else { 0 })
}

// The channels below `end` that a packet measured.
pub spec fn measured_channels(found: Packet, end: Int) -> [Int] {
  range_list(0, end).filter(channel => channel < 8 and found.counts[channel] is not none)
}

// Counts the measured channels below `end` that had no calibration yet.
pub spec fn uncalibrated(found: Packet, end: Int, calibrations: Table) -> Int {
  if not (0 < end <= 8) { return 0 }
  channel = end - 1
  known = calibrations.calibrations(Sensor { probe: found.probe, channel })
  is_flagged =
    found.counts[channel] is not none and known.all(each => each.effective > found.measured_at)
  uncalibrated(found, channel, calibrations) + Int(is_flagged)
}

pub proof fn lists_only_grow(done: [Piece], rest: [Piece]) {
  decreases rest.size
  claim accepted(done).is_prefix_of(accepted(done + rest))
  claim notices(done).is_prefix_of(notices(done + rest))

  if rest.size > 0 { lists_only_grow(done, rest[..rest.size - 1]) }
}

pub proof fn measured_channel_is_next(found: Packet, channel: Int, end: Int) {
  require 0 <= channel < end <= 8, found.counts[channel] is not none
  decreases end
  claim measured_channels(found, end).get(measured_channels(found, channel).size) == channel

  if channel + 1 < end { measured_channel_is_next(found, channel, end - 1) }
}
