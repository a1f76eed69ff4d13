const noon = Moment.from_seconds(1_772_366_400)

fn at(sequence: u32, boot: u32 = 1) -> Position { Position { boot, sequence } }

test "the edges of half the range, from either side of a rollover" {
  last = at(each(0, 5, 0x7fff_ffff, 0x8000_0000, 0xffff_ffff))
  expect judge(last, last) == :stale(:repeat, last)
  expect judge(last, at(last.sequence +% 1)) == :fresh(0, last)
  expect judge(last, at(last.sequence +% 2)) == :fresh(1, last)
  expect judge(last, at(last.sequence +% 0x7fff_ffff)) == :fresh(0x7fff_fffe, last)
  expect judge(last, at(last.sequence +% 0x8000_0000)) == :stale(:ambiguous, last)
  expect judge(last, at(last.sequence +% 0x8000_0001)) == :stale(:straggler, last)
  expect judge(last, at(last.sequence -% 1)) == :stale(:straggler, last)
}

test "a restart is heard at once, and stragglers from before it aren't" {
  var tracker = Tracker.new(Map())
  expect tracker.admit(7, at(500), noon) == :first

  // The first packets after the restart were lost.
  expect tracker.admit(7, at(3, boot: 2), noon) == :restarted
  expect tracker.admit(7, at(501), noon) == :stale(:before_restart, at(3, boot: 2))
  expect tracker.admit(7, at(3, boot: 2), noon) == :stale(:repeat, at(3, boot: 2))
  expect tracker.admit(7, at(4, boot: 2), noon) == :fresh(0, at(3, boot: 2))
}

test "going back to zero isn't a restart by itself" {
  var tracker = Tracker.new(Map())
  expect tracker.admit(7, at(500), noon) == :first
  expect tracker.admit(7, at(0), noon) == :stale(:straggler, at(500))
}

type Few = Int where 0 <= it <= 2
data Sent { probe: Few, boot: Few, count: u8 }

// The model knows the order in which packets were really sent, and nothing about rolling over.
test "a packet is accepted if it was sent after all that arrived before it" (arrivals: List<Sent>) {
  var tracker = Tracker.new(Map())
  for index, sent in arrivals {
    is_newest = arrivals[..index].all(earlier => {
      earlier.probe != sent.probe or (earlier.boot, earlier.count) < (sent.boot, sent.count)
    })

    // The counter rolls over at the fourth packet.
    verdict = tracker.admit(u32(sent.probe), at(u32(sent.count) -% 3, boot: u32(sent.boot)), noon)
    expect (verdict is not :stale(_, _)) == is_newest
  }
}
