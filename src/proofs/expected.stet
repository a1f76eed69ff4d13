// The inductions behind the claims of expected.stet and report.stet.
part of expected

pub proof fn lists_only_grow(known: State, only: u32?, done: [Piece], rest: [Piece]) {
  decreases rest.size
  claim shown(accepted(known, done), only).is_prefix_of(shown(accepted(known, done + rest), only))
  claim notices(known, done).is_prefix_of(notices(known, done + rest))

  if rest.size > 0 { lists_only_grow(known, only, done, rest[..rest.size - 1]) }
}

pub proof fn measured_channel_is_next(found: Packet, channel: Int, end: Int) {
  require 0 <= channel < end <= channel_count, found.counts[channel] is not none
  decreases end
  claim measured_below(found, end).get(measured_below(found, channel).size) == channel

  if channel + 1 < end { measured_channel_is_next(found, channel, end - 1) }
}

proof fn accepted_are_among(known: State, pieces: [Piece]) {
  decreases pieces.size
  claim every each in accepted(known, pieces) {
    any piece in pieces { piece is :packet(_, found) and found == each }
  }

  if pieces.size > 0 { accepted_are_among(known, pieces[..pieces.size - 1]) }
}

proof fn last_has_the_highest_boot(known: State, pieces: [Piece], probe: u32) {
  spec last = last_packet(known, accepted(known, pieces), probe)?.position
  spec listed = known.get(probe)?.position

  decreases pieces.size

  claim every piece in pieces {
    if piece is :packet(_, found) and found.probe == probe {
      last is some(position) and position.boot >= found.boot
    }
  }

  claim if listed is some(start) { last is some(position) and position.boot >= start.boot }
  claim if last is some(position) and last != listed {
    any piece in pieces {
      piece is :packet(_, found) and found.probe == probe and found.boot == position.boot
    }
  }

  if pieces.size > 0 {
    last_has_the_highest_boot(known, pieces[..pieces.size - 1], probe)
  }
}
