// What a capture should give, for report.stet's claims. None of this is built, so it can be slow.

part proofs/expected

import ./calibration { Sensor, Table }
import ./capture { Piece }
import ./freshness { LastPacket, Position, State, Verdict }
import ./notice { Notice }
import ./packet { Packet }

pub spec fn position_of(found: Packet) -> Position {
  Position { boot: found.boot, sequence: found.sequence }
}

// Here and below, `known` is the state that the capture starts from.
pub spec fn last_packet(known: State, accepted: [Packet], probe: u32) -> LastPacket? {
  last = accepted.last() else return known.get(probe)
  if last.probe == probe {
    LastPacket { position: position_of(last), measured_at: last.measured_at }
  } else {
    last_packet(known, accepted[..accepted.size - 1], probe)
  }
}

// A verdict depends on nothing but the last packet that was accepted from the same probe.
pub spec fn verdict_after(known: State, accepted: [Packet], found: Packet) -> Verdict {
  freshness.verdict_for(last_packet(known, accepted, found.probe)?.position, position_of(found))
}

pub spec fn accepted(known: State, pieces: [Piece]) -> [Packet] {
  piece = pieces.last() else return []
  earlier = accepted(known, pieces[..pieces.size - 1])
  if piece is :packet(_, found) and verdict_after(known, earlier, found) is not :stale(_, _) {
    earlier + [found]
  } else {
    earlier
  }
}

// The packets whose rows are printed, which are all of them unless one probe was asked for.
pub spec fn shown(accepted: [Packet], only: u32?) -> [Packet] {
  accepted.filter(found => only is not some(probe) or found.probe == probe)
}

// The damage, the rejected packets, the restarts and the gaps, in the capture's order.
pub spec fn notices(known: State, pieces: [Piece]) -> [Notice] {
  piece = pieces.last() else return []
  earlier = pieces[..pieces.size - 1]
  notices(known, earlier) + match piece {
    :damage(span) => [Notice.damage(span)]
    :packet(offset, found) => match verdict_after(known, accepted(known, earlier), found) {
      :stale(staleness, last) => [Notice.rejected(offset, found, staleness, last)]
      :restarted => [Notice.restarted(offset, found)]
      :fresh(missing, last) if missing > 0 => [Notice.gap(offset, found, missing, last)]
      :first | :fresh(_, _) => []
    }
  }
}

// The known probes that had nothing accepted, by ascending number.
pub spec fn silences(known: State, accepted: [Packet]) -> [Notice] {
  freshness.by_probe(known)
    .filter(entry => accepted.all(found => found.probe != entry.key))
    .map(entry => Notice.silent(entry.key, entry.value.measured_at))
}

pub spec fn damaged_bytes(pieces: [Piece]) -> Int {
  pieces.sum(piece => if piece is :damage(span) { span.end - span.start } else { 0 })
}

// This is the layout's number. It isn't taken from packet.stet, whose code is being checked.
pub const channel_count = 8

pub spec fn measured_channels(found: Packet) -> [Int] { measured_below(found, channel_count) }

pub spec fn measured_below(found: Packet, end: Int) -> [Int] {
  range_list(0, end)
    .filter(channel => channel < channel_count and found.counts[channel] is not none)
}

// Counts the measured channels that had no calibration yet.
pub spec fn uncalibrated(found: Packet, calibrations: Table) -> Int {
  uncalibrated_below(found, channel_count, calibrations)
}

spec fn uncalibrated_below(found: Packet, end: Int, calibrations: Table) -> Int {
  if not (0 < end <= channel_count) { return 0 }
  channel = end - 1
  known = calibrations.calibrations(Sensor { probe: found.probe, channel })
  is_flagged =
    found.counts[channel] is not none and known.all(each => each.effective > found.measured_at)
  uncalibrated_below(found, channel, calibrations) + Int(is_flagged)
}

// The rest of this file checks those definitions against the harm that they must prevent.

// Whatever gives a reading was really in the capture, undamaged.
pub proof fn accepted_packets_are_intact(known: State, bytes: [u8]) {
  claim every found in accepted(known, capture.pieces_of(bytes)) {
    any offset: Size {
      capture.has_packet_at(bytes, offset) and found.is_read_from(bytes[offset..offset + 40])
    }
  }

  capture.packets_are_the_intact_ones(bytes)
  accepted_are_among(known, capture.pieces_of(bytes))
}

// No piece is dropped in silence.
pub proof fn each_piece_is_accepted_or_told(known: State, pieces: [Piece]) {
  claim accepted(known, pieces).size
      + notices(known, pieces).count(told => told is :damage(_) | :rejected(_, _, _, _))
    == pieces.size
}

// A restarted probe is heard at once, and nothing from before its restart is heard afterward.
pub proof fn restart_is_final(known: State, earlier: [Piece], next: Packet) {
  spec is_accepted = verdict_after(known, accepted(known, earlier), next) is not :stale(_, _)
  spec heard = earlier.filter_map(
    piece => if piece is :packet(_, found) and found.probe == next.probe {
      found.boot
    } else {
      none
    }
  )
  spec listed = known.get(next.probe)?.position
  claim if heard.all(boot => boot < next.boot)
      and (listed is not some(last) or last.boot < next.boot) {
    is_accepted
  }

  claim if listed is some(last) and last.boot > next.boot { not is_accepted }
  claim if heard.any(boot => boot > next.boot) { not is_accepted }

  last_has_the_highest_boot(known, earlier, next.probe)
}

// Taking out a rejected packet, or damage, changes nothing about what's accepted after it.
pub proof fn rejected_piece_changes_nothing(
  known: State,
  before: [Piece],
  piece: Piece,
  after: [Piece],
) {
  require piece is not :packet(_, found)
    or verdict_after(known, accepted(known, before), found) is :stale(_, _)
  decreases after.size
  claim accepted(known, before + [piece] + after) == accepted(known, before + after)

  if after.size > 0 {
    rejected_piece_changes_nothing(known, before, piece, after[..after.size - 1])
  }
}

// A probe has the same packets accepted as it would if it were alone in the capture.
pub proof fn other_probes_change_nothing(known: State, pieces: [Piece], probe: u32) {
  spec own = pieces.filter(piece => piece is :packet(_, found) and found.probe == probe)

  decreases pieces.size

  claim accepted(known, own) == accepted(known, pieces).filter(found => found.probe == probe)
  claim last_packet(known, accepted(known, own), probe)
    == last_packet(known, accepted(known, pieces), probe)

  if pieces.size > 0 {
    other_probes_change_nothing(known, pieces[..pieces.size - 1], probe)
  }
}

// Choosing a probe shows all of its accepted packets and no others, and choosing none shows all.
pub proof fn choosing_only_leaves_out_other_probes(accepted: [Packet], probe: u32) {
  claim shown(accepted, probe) == accepted.filter(found => found.probe == probe)
  claim shown(accepted, none) == accepted
}

// Going on from the state that a first part left accepts the same packets as one run over both
// parts, and ends in the same state.
pub proof fn cutting_changes_nothing(
  known: State,
  first: [Piece],
  carried: State,
  second: [Piece],
) {
  spec whole = accepted(known, first + second)

  require every probe: u32 {
    carried.get(probe) == last_packet(known, accepted(known, first), probe)
  }

  decreases second.size

  claim whole == accepted(known, first) + accepted(carried, second)
  claim every probe: u32 {
    last_packet(known, whole, probe) == last_packet(carried, accepted(carried, second), probe)
  }

  if second.size > 0 {
    cutting_changes_nothing(known, first, carried, second[..second.size - 1])
  }
}
