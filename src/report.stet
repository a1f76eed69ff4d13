// Turns a capture into rows of readings, and notices about everything else that was in it.

import time
import ./calibration { Calibration, Sensor, Table }
import ./capture { Piece }
import ./expected
import ./freshness { Position, State, Tracker }
import ./notice { Notice }
import ./packet { Channel, Packet }
import ./roll_call { RollCall }

const header = "time,probe,channel,concentration,status,counts,calibration,boot,sequence\n"

pub data Tally {
  accepted: Int = 0,
  rejected: Int = 0,
  damaged_bytes: Int = 0,
  readings: Int = 0,
  uncalibrated: Int = 0,
}

// Whether these are the true counts for some pieces.
spec fn Tally.is_for(self, known: State, only: u32?, pieces: [Piece], calibrations: Table) -> Bool {
  accepted = expected.accepted(known, pieces)
  shown = expected.shown(accepted, only)
  @accepted == accepted.size
    and @rejected == pieces.count(piece => piece is :packet(_, _)) - accepted.size
    and @damaged_bytes == expected.damaged_bytes(pieces)
    and @readings == shown.sum(found => expected.measured_channels(found).size)
    and @uncalibrated == shown.sum(found => expected.uncalibrated(found, calibrations))
}

pub fn Tally.is_clean(self) -> Bool { @rejected == 0 and @damaged_bytes == 0 }

pub fn Tally.summary(self) -> Text {
  "{@accepted.with_noun("packet", "packets")} accepted, {@rejected.with_commas()} rejected, "
    + "{@damaged_bytes.with_noun("damaged byte", "damaged bytes")} skipped; "
    + "{@readings.with_noun("reading", "readings")}, {@uncalibrated.with_commas()} uncalibrated"
}

pub data Outcome { tally: Tally, state: State }

// Passes the lines of a CSV file to `write`, and a sentence to `notify` for each stretch of damage,
// rejected packet, restart and gap. Both come in the capture's order. Then it names the silent
// probes. If `only` names a probe, the others are judged and told of as usual, but have no rows
// written, so the outcome's state mustn't be saved.
pub fn decode<E>(
  bytes: [u8],
  calibrations: Table,
  known: State,
  only: u32?,
  write: fn([u8]) fails E,
  notify: fn(Str),
) -> Outcome {
  spec pieces = capture.pieces_of(bytes)
  spec accepted = expected.accepted(known, pieces)
  spec shown = expected.shown(accepted, only)
  spec notices = expected.notices(known, pieces) + expected.silences(known, accepted)

  // Each accepted packet that was asked for has its rows written once, in order, and no other does.
  claim before write_rows(found, table_used, _, _) {
    shown.get(write_rows.calls.size) == found and identical(table_used, calibrations)
  }

  claim if succeeds { write_rows.calls.size == shown.size }
  claim never uses write_row except [write_rows]

  // Each stretch of damage, rejection, restart, gap and silent probe is told once, in order, and
  // nothing else is.
  claim before tell(told, _) { notices.get(tell.calls.size) == told }
  claim if succeeds { tell.calls.size == notices.size }

  claim if succeeds { result.tally.is_for(known, only, pieces, calibrations) }

  // A capture is never called clean if anything in it was left out.
  claim if succeeds { result.tally.is_clean() == (accepted.size == pieces.size) }

  // Each probe ends at its last accepted packet, or where it began if it had none.
  claim if succeeds {
    every probe: u32 {
      result.state.get(probe) == expected.last_packet(known, accepted, probe)
    }
  }

  write(header)
  (outcome, roll) = walk(bytes, calibrations, known, only, write, notify)
  for at, entry in roll.silent() {
    invariant tell.calls.size == expected.notices(known, pieces).size + at

    tell(:silent(entry.key, entry.value.measured_at), notify)
  }

  outcome
}

// Reports each piece of the capture in turn. The loop's invariants say that decode's claims hold
// for the pieces that are done.
fn walk<E>(
  bytes: [u8],
  calibrations: Table,
  known: State,
  only: u32?,
  write: fn([u8]) fails E,
  notify: fn(Str),
) -> (Outcome, RollCall) {
  spec pieces = capture.pieces_of(bytes)
  spec var done: [Piece] = []
  proof capture.pieces_cover_the_capture(bytes)

  var tracker = Tracker.new(known), roll = RollCall.new(known), tally = Tally {}
  for piece in capture.pieces(bytes) {
    invariant pieces == done + _rest.remaining()
    invariant every probe: u32 {
      tracker.last_accepted.get(probe)
        == expected.last_packet(known, expected.accepted(known, done), probe)
    }

    invariant identical(roll.known, known) and roll.accepted == expected.accepted(known, done)
    invariant write_rows.calls.size == expected.shown(expected.accepted(known, done), only).size
    invariant tell.calls.size == expected.notices(known, done).size
    invariant tally.is_for(known, only, done, calibrations)
    invariant tally.rejected >= 0 and tally.damaged_bytes >= 0 and tally.accepted <= done.size
    invariant tally.is_clean() == (tally.accepted == done.size)

    spec done = done + [piece]
    proof expected.lists_only_grow(known, only, done, pieces[done.size..])
    match piece {
      :damage(span) => {
        tally.damaged_bytes += span.end - span.start
        tell(:damage(span), notify)
      }
      :packet(offset, found) => {
        position = Position { boot: found.boot, sequence: found.sequence }
        match tracker.admit(found.probe, position, found.measured_at) {
          :stale(staleness, last) => {
            tally.rejected += 1
            tell(:rejected(offset, found, staleness, last), notify)
            continue
          }
          :restarted => tell(:restarted(offset, found), notify)
          :fresh(missing, last) if missing > 0 => tell(:gap(offset, found, missing, last), notify)
          :first | :fresh(_, _) => {}
        }

        tally.accepted += 1
        roll.hear(found)
        if only is none or only == found.probe {
          write_rows(found, calibrations, write, edit tally)
        }
      }
    }
  }

  (Outcome { tally, state: tracker.last_accepted }, roll)
}

fn write_rows<E>(found: Packet, calibrations: Table, write: fn([u8]) fails E, edit tally: Tally) {
  spec channels = expected.measured_channels(found)

  // Each channel that was measured gets one row, in order, and no other does.
  claim before write_row(line, _) {
    channels.get(write_row.calls.size) is some(channel)
      and is_row_for(line, found, channel, calibrations)
  }

  claim if succeeds { write_row.calls.size == channels.size }
  claim if succeeds { tally.readings == old tally.readings + channels.size }
  claim if succeeds {
    tally.uncalibrated == old tally.uncalibrated + expected.uncalibrated(found, calibrations)
  }

  for channel, slot in found.counts {
    invariant write_row.calls.size == expected.measured_below(found, channel).size

    counts = slot else continue
    chosen = calibrations.in_effect(Sensor { probe: found.probe, channel }, found.measured_at)
    proof expected.measured_channel_is_next(found, channel, expected.channel_count)
    write_row(row(found, channel, counts, chosen), write)
    tally.readings += 1
    if chosen is none { tally.uncalibrated += 1 }
  }
}

// A claim can't name the calls of a parameter, so every row and notice has to go through these.
fn write_row<E>(line: Str, write: fn([u8]) fails E) { write(line) }
fn tell(told: Notice, notify: fn(Str)) { notify(told.text()) }

// Whether a line has this channel's counts, and the calibration for its own probe, channel and
// time.
spec fn is_row_for(line: [u8], found: Packet, channel: Int, calibrations: Table) -> Bool {
  if not (0 <= channel < expected.channel_count) { return false }
  counts = found.counts[channel] else return false
  chosen = calibrations.in_effect(Sensor { probe: found.probe, channel }, found.measured_at)
  line == row(found, channel, counts, chosen)
}

// No cell can need quotes.
fn row(found: Packet, channel: Channel, counts: u16, chosen: read Calibration?) -> Text {
  spec start = "{time.Timestamp.of(found.measured_at)},{found.probe},{channel}"
  spec end = "{found.boot},{found.sequence}\n"
  claim if chosen is some(used) {
    value = used.concentration(counts).text()
    result == "{start},{value},calibrated,{counts},{time.Timestamp.of(used.effective)},{end}"
  } else {
    result == "{start},,uncalibrated,{counts},,{end}"
  }

  var text = "{time.Timestamp.of(found.measured_at)},{found.probe},{channel},"
  if chosen is some(calibration) {
    effective = time.Timestamp.of(calibration.effective)
    text.add("{calibration.concentration(counts).text()},calibrated,{counts},{effective}")
  } else {
    text.add(",uncalibrated,{counts},")
  }

  text.add(",{found.boot},{found.sequence}\n")
  text
}
