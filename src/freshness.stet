// Decides which packets are fresh, from the last one that was accepted from each probe.

must not panic

const half_range = 1 << 31

// Where a packet comes in its probe's life.
pub data Position { boot: u32, sequence: u32 }

// What's remembered of a probe's last accepted packet. Its time plays no part in a verdict.
pub data LastPacket { position: Position, measured_at: Moment }

// Each known probe's last accepted packet, which is all that carries over between captures.
pub type State = Map<u32, LastPacket>

// Lists each known probe once, by ascending number.
pub fn by_probe(state: State) -> List<MapEntry<u32, LastPacket>> {
  claim is_permutation(result, state.entry_list())
  claim every i in 1..result.size { result[i - 1].key <= result[i].key }
  claim terminates
  claim never panics

  state.entry_list().sorted_by(entry => entry.key)
}

// A packet that's exactly half the range away is ambiguous, since it's as far behind as ahead.
pub type Staleness = repeat | straggler | ambiguous | before_restart

pub type Verdict =
  | first
  | fresh(missing: u32, last: Position)  // `missing` counts the packets in between.
  | restarted
  | stale(Staleness, last: Position)

// How many times a counter that rolls over has to go up to get from one number to another.
spec fn steps(from: Int, to: Int) -> Int {
  if to >= from { to - from } else { to + (1 << 32) - from }
}

// The table in README.md, given the last packet that was accepted from the same probe. This is the
// rule that the code is proved to follow.
pub spec fn verdict_for(last_accepted: Position?, next: Position) -> Verdict {
  last = last_accepted else return :first
  if next.boot > last.boot { return :restarted }
  if next.boot < last.boot { return :stale(:before_restart, last) }
  ahead = steps(last.sequence, next.sequence)
  if 0 < ahead < 1 << 31 { return :fresh(u32(ahead - 1), last) }
  if 0 < steps(next.sequence, last.sequence) < 1 << 31 { return :stale(:straggler, last) }
  if next.sequence == last.sequence { :stale(:repeat, last) } else { :stale(:ambiguous, last) }
}

// Whether to accept a packet, as in rules 3 and 4 of NOTES.md. It's stated apart from verdict_for
// on purpose, so that a slip in that table can't go unnoticed.
spec fn follows(last: Position, next: Position) -> Bool {
  next.boot > last.boot  // Boot counts don't roll over.
    or (next.boot == last.boot and 0 < steps(last.sequence, next.sequence) < (1 << 32) / 2)
}

// This second check holds for judge and Tracker.admit too, since they give the table's verdicts.
pub proof fn table_accepts_just_what_follows(last: Position, next: Position) {
  claim verdict_for(none, next) is :first
  claim (verdict_for(last, next) is not :stale(_, _)) == follows(last, next)
  claim (verdict_for(last, next) is :restarted) == (next.boot > last.boot)
  claim (verdict_for(last, next) is :stale(:repeat, _)) == (next == last)
}

fn judge(last: Position, next: Position) -> Verdict {
  claim result == verdict_for(last, next)

  if next.boot > last.boot { return :restarted }
  if next.boot < last.boot { return :stale(:before_restart, last) }

  ahead = next.sequence -% last.sequence
  if ahead == 0 { return :stale(:repeat, last) }
  if ahead == half_range { return :stale(:ambiguous, last) }
  if ahead < half_range { :fresh(ahead - 1, last) } else { :stale(:straggler, last) }
}

// Whichever rollovers fall between them, a packet that was sent later is accepted with the true
// number missing, and one that wasn't is rejected for the true reason. Each packet has a true
// count, of which its sequence number is the low bits.
pub proof fn rollover_hides_nothing(
  last: Position,
  last_count: Int,
  next: Position,
  next_count: Int,
) {
  require last.boot == next.boot, last_count >= 0, next_count >= 0
  require last.sequence == last_count % (1 << 32), next.sequence == next_count % (1 << 32)
  require -(1 << 31) <= next_count - last_count < 1 << 31
  claim (judge(last, next) is :fresh(_, _)) == (next_count > last_count)
  claim if judge(last, next) is :fresh(missing, _) { missing == next_count - last_count - 1 }
  claim (judge(last, next) is :stale(:repeat, _)) == (next_count == last_count)
  claim (judge(last, next) is :stale(:straggler, _)) == (0 < last_count - next_count < 1 << 31)
}

// Two packets can't take turns being accepted, and one can't be accepted twice running.
pub proof fn never_both_fresh(a: Position, b: Position) {
  claim judge(a, b) is :stale(_, _) or judge(b, a) is :stale(_, _)
}

pub type Tracker { pub readonly last_accepted: State }
  // A probe never goes back to an earlier boot.
  claim every method {
    every probe, last in old @last_accepted {
      @last_accepted.get(probe) is some(now) and now.position.boot >= last.position.boot
    }
  }

pub fn Tracker.new(take known: State) -> Tracker {
  claim identical(result.last_accepted, old known)

  Tracker { last_accepted: known }
}

// Judges a packet, and remembers it if it's accepted.
pub fn Tracker.admit(edit self, probe: u32, position: Position, measured_at: Moment) -> Verdict {
  spec before = (old @last_accepted).get(probe)
  claim result == verdict_for(before?.position, position)
  claim @last_accepted.get(probe)
    == if result is :stale(_, _) { before } else { some(LastPacket { position, measured_at }) }
  claim every other: u32 {
    other == probe or @last_accepted.get(other) == (old @last_accepted).get(other)
  }

  verdict = if @last_accepted.get(probe) is some(last) {
    judge(last.position, position)
  } else {
    :first
  }

  if verdict is not :stale(_, _) { @last_accepted[probe] = LastPacket { position, measured_at } }
  verdict
}
