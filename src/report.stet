// Turns a capture into rows of readings, and notices about everything else that was in it.

import time
import ./calibration { Sensor, Table }
import ./capture { Span }
import ./freshness { Position, Staleness, Tracker }
import ./packet { Channel, Packet }

const header = "time,probe,channel,concentration,status,counts,calibration,boot,sequence\n"

pub data Tally {
  accepted: Int = 0,
  rejected: Int = 0,
  damaged_bytes: Int = 0,
  readings: Int = 0,
  uncalibrated: Int = 0,
}

pub fn Tally.is_clean(self) -> Bool { @rejected == 0 and @damaged_bytes == 0 }

pub fn Tally.summary(self) -> Text {
  "{@accepted.with_noun("packet", "packets")} accepted, {@rejected.with_commas()} rejected, "
    + "{@damaged_bytes.with_noun("damaged byte", "damaged bytes")} skipped; "
    + "{@readings.with_noun("reading", "readings")}, {@uncalibrated.with_commas()} uncalibrated"
}

// Passes the lines of a CSV file to `write`, and a sentence to `notify` for each stretch of damage,
// rejected packet and restart. Both come in the capture's order.
pub fn decode<E>(
  bytes: [u8],
  calibrations: Table,
  write: fn([u8]) fails E,
  notify: fn(Str),
) -> Tally {
  var tracker = Tracker.new(), tally = Tally {}
  write(header)
  for piece in capture.pieces(bytes) {
    match piece {
      :damage(span) => {
        tally.damaged_bytes += span.end - span.start
        notify(damage_notice(span))
      }
      :packet(offset, found) => {
        verdict =
          tracker.admit(found.probe, Position { boot: found.boot, sequence: found.sequence })
        match verdict {
          :stale(staleness, last) => {
            tally.rejected += 1
            notify("{heading(offset, found)}: rejected: {explanation(staleness, last)}")
            continue
          }
          :restarted => notify("{heading(offset, found)}: accepted: the probe has restarted")
          :first | :fresh => {}
        }

        tally.accepted += 1
        write(rows(found, calibrations, edit tally))
      }
    }
  }

  tally
}

// Returns a row for each channel that was measured. No cell can need quotes.
fn rows(found: Packet, calibrations: Table, edit tally: Tally) -> Text {
  measured_at = time.Timestamp.of(found.measured_at)
  var text = ""
  for channel, slot in found.counts {
    counts = slot else continue
    text.add("{measured_at},{found.probe},{channel},")
    sensor = Sensor { probe: found.probe, channel }
    if calibrations.in_effect(sensor, found.measured_at) is some(chosen) {
      effective = time.Timestamp.of(chosen.effective)
      text.add("{chosen.concentration(counts).text()},calibrated,{counts},{effective}")
    } else {
      text.add(",uncalibrated,{counts},")
      tally.uncalibrated += 1
    }

    text.add(",{found.boot},{found.sequence}\n")
    tally.readings += 1
  }

  text
}

fn damage_notice(span: Span) -> Text {
  skipped = (span.end - span.start).with_noun("byte", "bytes")
  "byte {span.start}: damaged: skipped {skipped} with no intact packet"
}

fn heading(offset: Size, found: Packet) -> Text {
  "byte {offset}: probe {found.probe}, boot {found.boot}, sequence {found.sequence}"
}

fn explanation(staleness: Staleness, last: Position) -> Text {
  match staleness {
    :repeat => "repeat of the last accepted sequence number"
    :straggler => "straggler, behind sequence {last.sequence}"
    :ambiguous => "ambiguous, exactly half the counter's range from sequence {last.sequence}"
    :before_restart => "straggler from before the restart to boot {last.boot}"
  }
}
