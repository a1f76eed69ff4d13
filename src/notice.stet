// What the technician is told about, besides readings, and the words for it.

import time
import ./capture { Span }
import ./freshness { Position, Staleness }
import ./packet { Packet }

pub type Notice =
  | new_state_file
  | no_state_file_yet
  | table_may_be_cut
  | damage(Span)
  | rejected(offset: Size, Packet, Staleness, last: Position)
  | restarted(offset: Size, Packet)
  | gap(offset: Size, Packet, missing: u32, last: Position)
  | silent(probe: u32, since: Moment)

pub fn Notice.text(self) -> Text {
  match self {
    :new_state_file => "starting a new state file"
    :no_state_file_yet => "no state file yet"
    :table_may_be_cut => "the table's last line has no line ending: it may be cut short"
    :damage(span) => {
      skipped = (span.end - span.start).with_noun("byte", "bytes")
      "byte {span.start}: damaged: skipped {skipped} with no intact packet"
    }
    :rejected(offset, found, staleness, last) =>
      "{heading(offset, found)}: rejected: {explanation(staleness, last)}"
    :restarted(offset, found) => "{heading(offset, found)}: accepted: the probe has restarted"
    :gap(offset, found, missing, last) => {
      packets = Int(missing).with_noun("packet", "packets")
      "{heading(offset, found)}: accepted: {packets} missing after sequence {last.sequence}"
    }
    :silent(probe, since) =>
      "probe {probe}: silent: nothing accepted since {time.Timestamp.of(since)}"
  }
}

fn heading(offset: Size, found: Packet) -> Text {
  "byte {offset}: probe {found.probe}, boot {found.boot}, sequence {found.sequence}"
}

fn explanation(staleness: Staleness, last: Position) -> Text {
  match staleness {
    :repeat => "repeat of the last accepted sequence number"
    :straggler => "straggler, behind sequence {last.sequence}"
    :ambiguous => "ambiguous, exactly half the counter's range from sequence {last.sequence}"
    :before_restart => "straggler from before the restart to boot {last.boot}"
  }
}
