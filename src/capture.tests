import ./fake_probe { Sample }

test "an empty capture has nothing in it" { expect pieces([]).list() == [] }

test "damage at the start, in the middle and at the end is located" {
  sample = Sample {}
  bytes = sample.bytes()
  expect pieces(concat(["abc", bytes, bytes, bytes[..10], bytes, bytes[..39]])).list() == [
    :damage(Span { start: 0, end: 3 }),
    :packet(3, sample.packet()),
    :packet(43, sample.packet()),
    :damage(Span { start: 83, end: 93 }),
    :packet(93, sample.packet()),
    :damage(Span { start: 133, end: 172 }),
  ]
}

// Some of these 1,000 packets have a checksum that ends as the next packet begins.
test "a packet that's cut short or loses a byte isn't completed by the next one" {
  next = Sample { probe: 9 }
  for sequence in 0..1000 {
    bytes = Sample { sequence: u32(sequence) }.bytes()
    for at in 1..packet.size {
      for damaged in [copy bytes[..at], concat([bytes[..at], bytes[at + 1..]])] {
        expect packet_offsets(damaged + next.bytes()) == [damaged.size]
      }
    }
  }
}

test "a packet that ends inside the next one doesn't hide it" {
  // The first packet's checksum has to end with the start mark, which takes a search.
  var first = Sample {}
  while first.bytes().load_be16(37) != 0xa547 { first.sequence += 1 }
  second = Sample { probe: 0x0a00_0000 }
  expect pieces(concat([first.bytes()[..37], second.bytes()])).list()
    == [:packet(0, first.packet()), :packet(37, second.packet())]
}

type Position = Int where 0 <= it < 40

type Fate = intact | noise(List<u8>) | flipped(Position) | lost_head(Position) | lost_tail(Position)

test "exactly the undamaged packets are found" (sent: List<(Sample, Fate)>) {
  var capture = List<u8>(), expected = List<Piece>()
  for (sample, fate) in sent {
    var bytes = sample.bytes()
    match fate {
      :intact => {}
      :noise(noise) => bytes = noise
      :flipped(at) => bytes[at] = ~bytes[at]
      :lost_head(at) => bytes.remove_range(0, at + 1)
      :lost_tail(at) => bytes.truncate(at)
    }

    // Each is followed by a good packet, so that two halves can't join to make a whole.
    start = capture.size
    capture.extend(bytes)
    if fate is :intact {
      expected.push(:packet(start, sample.packet()))
    } else if bytes.size > 0 {
      expected.push(:damage(Span { start, end: capture.size }))
    }

    expected.push(:packet(capture.size, Sample {}.packet()))
    capture.extend(Sample {}.bytes())
  }

  expect pieces(capture).list() == expected
}
