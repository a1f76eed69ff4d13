// The inductions behind the claims of expected.stet and report.stet.
part of expected

pub proof fn lists_only_grow(done: [Piece], rest: [Piece]) {
  decreases rest.size
  claim accepted(done).is_prefix_of(accepted(done + rest))
  claim notices(done).is_prefix_of(notices(done + rest))

  if rest.size > 0 { lists_only_grow(done, rest[..rest.size - 1]) }
}

pub proof fn measured_channel_is_next(found: Packet, channel: Int, end: Int) {
  require 0 <= channel < end <= 8, found.counts[channel] is not none
  decreases end
  claim measured_channels(found, end).get(measured_channels(found, channel).size) == channel

  if channel + 1 < end { measured_channel_is_next(found, channel, end - 1) }
}

proof fn accepted_are_among(pieces: [Piece]) {
  decreases pieces.size
  claim every each in accepted(pieces) {
    any piece in pieces { piece is :packet(_, found) and found == each }
  }

  if pieces.size > 0 { accepted_are_among(pieces[..pieces.size - 1]) }
}

proof fn last_has_the_highest_boot(pieces: [Piece], probe: u32) {
  spec last = last_position(accepted(pieces), probe)

  decreases pieces.size

  claim every piece in pieces {
    if piece is :packet(_, found) and found.probe == probe {
      last is some(position) and position.boot >= found.boot
    }
  }

  claim if last is some(position) {
    any piece in pieces {
      piece is :packet(_, found) and found.probe == probe and found.boot == position.boot
    }
  }

  if pieces.size > 0 { last_has_the_highest_boot(pieces[..pieces.size - 1], probe) }
}
