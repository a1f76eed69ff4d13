// Finds the silent probes, which are the known ones that had no packet accepted. Comparing the
// state before and after wouldn't do, since a counter can come full circle.

import ./freshness { LastPacket, State }
import ./packet { Packet }

pub type RollCall {
  pub readonly known: read State,
  pub readonly accepted: ProofOnly<List<Packet>>,
  unheard: Set<u32>,
}
  claim every probe: u32 {
    @unheard.has(probe) == (@known.has(probe) and @accepted.all(found => found.probe != probe))
  }

pub fn RollCall.new(known: State) -> RollCall {
  claim identical(result.known, known) and result.accepted == []

  RollCall { known, accepted: proof_only([]), unheard: Set.of(known.keys()) }
}

pub fn RollCall.hear(edit self, found: Packet) {
  claim identical(@known, old @known) and @accepted == old @accepted + [found]

  @unheard.swap_remove(found.probe)
  @accepted = proof_only(@accepted + [found])
}

// Lists each silent probe with its last packet, by ascending number.
pub fn RollCall.silent(self) -> List<MapEntry<u32, LastPacket>> {
  claim result
    == freshness.by_probe(@known).filter(entry => @accepted.all(found => found.probe != entry.key))

  listed = freshness.by_probe(@known)
  proof filter_same(
    listed,
    entry => @unheard.has(entry.key),
    entry => @accepted.all(found => found.probe != entry.key),
  )
  listed.filter(entry => @unheard.has(entry.key))
}
