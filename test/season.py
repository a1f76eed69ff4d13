#!/usr/bin/env python3
"""Simulates probes on a bad radio link, and checks every line that $PROGRAM prints.

The model never parses the capture or the table. It knows which packets it damaged, and it counts
each probe's packets with a number that never rolls over. An argument sets how many are sent.
"""
import collections
import datetime
import decimal
import functools
import os
import random
import signal
import subprocess
import sys
import time

sys.dont_write_bytecode = True
sys.path.insert(0, os.path.join(os.path.dirname(os.path.abspath(__file__)), "..", "examples"))
from make_capture import packet

PACKETS = int(sys.argv[1]) if len(sys.argv) > 1 else 100_000
STEADY = range(50)
JUMPY = [2**16, 2**24 + 1, 2**31, 2**32 - 1]  # These skip about half the range now and then.
PROBES = [*STEADY, *JUMPY]
PACKET_SIZE = 40
RANGE = 2**32
HALF = RANGE // 2
START = 1767225600  # 2026-01-01T00:00:00Z
DAY = 86400
INTERVAL = 1200
HEADER = "time,probe,channel,concentration,status,counts,calibration,boot,sequence"
ACCEPTED = ["first", "restart", "fresh", "gap"]  # These kinds of verdict let a packet in.
rng = random.Random(1)
decimal.getcontext().prec = 100

Sent = collections.namedtuple("Sent", "order probe boot number seconds counts")

# Some bytes of the capture, and the packet that they hold, which is None if it was damaged.
Piece = collections.namedtuple("Piece", "data sent")

# An intact packet, its probe's last accepted one, and the verdict on it.
Judged = collections.namedtuple("Judged", "offset sent last kind words")

# What a run should give. `state` maps each probe to its last accepted packet.
Report = collections.namedtuple("Report", "rows notices packet_counts exit_code state")


@functools.cache
def stamp(seconds):
    moment = datetime.datetime.fromtimestamp(seconds, datetime.timezone.utc)
    return moment.strftime("%Y-%m-%dT%H:%M:%SZ")


# The simulation

def effective_time(day):
    """Returns midnight, or a time within a second of one at which the probes measure."""
    time_of_day = rng.randrange(INTERVAL, DAY, INTERVAL) + rng.choice([-1, 0, 1])
    return START + day * DAY + rng.choice([0, time_of_day])


def effective_cell(seconds):
    if seconds % DAY == 0 and rng.random() < 0.8:
        return stamp(seconds)[:10]
    if rng.random() < 0.2:
        return stamp(seconds)
    zone = datetime.timezone(datetime.timedelta(minutes=rng.choice([-720, -210, 0, 60, 345, 840])))
    return datetime.datetime.fromtimestamp(seconds, zone).isoformat()


def write_table():
    """Writes the rows in no order. Some sensors have none, and others have none at first."""
    table = {
        (probe, channel): [
            (effective_time(day), f"{rng.uniform(-5, 5):.3f}", f"{rng.uniform(0, 0.002):.14E}")
            for day in rng.sample(range(-10, 30), rng.randrange(6))
        ]
        for probe in PROBES
        for channel in range(8)
    }
    lines = [
        f"{probe},{channel},{effective_cell(effective)},{offset},{scale}\n"
        for (probe, channel), rows in table.items()
        for effective, offset, scale in rows
    ]
    rng.shuffle(lines)
    with open("table.csv", "w") as file:
        file.writelines(["probe,channel,effective,offset,scale\n"] + lines)
    return table


def arrivals():
    """Yields the packets that arrive, with repeats and stragglers among them."""
    boots = {probe: 0 for probe in PROBES}
    numbers = {probe: RANGE - rng.randrange(1, 300) for probe in PROBES}
    clock_lags = {probe: 0 for probe in PROBES}
    sent = []
    for order in range(PACKETS):
        probe = rng.choice(PROBES)
        is_jump = probe in JUMPY and rng.random() < 0.1
        numbers[probe] += HALF + rng.randrange(-3, 3) if is_jump else 1
        if rng.random() < 0.001:
            boots[probe] += 1
            numbers[probe] = 0
        if rng.random() < 0.01:
            clock_lags[probe] = rng.choice([0, 0, 0, 1, 3 * INTERVAL, 5 * DAY, START])
        counts = {channel: rng.randrange(65536) for channel in range(8) if rng.random() < 0.5}
        seconds = START + order // 50 * INTERVAL - clock_lags[probe]
        sent.append(Sent(order, probe, boots[probe], numbers[probe], seconds, counts))
        if rng.random() < 0.95:
            yield sent[-1]
        if rng.random() < 0.1:
            yield rng.choice(sent[-200:])


def damage(intact):
    at = rng.randrange(2, 37)
    inside = at + 1  # A start mark that's inserted at byte 2 would begin an undamaged packet.
    return rng.choice([
        intact[:at] + bytes([intact[at] ^ rng.randrange(1, 256)]) + intact[at + 1:],
        intact[:at] + intact[at + 1:],
        intact[:inside] + b"\xa5\x47" + intact[inside:],
        intact[:at],
        rng.randbytes(at),
    ])


def received_pieces():
    for sent in arrivals():
        intact = packet(sent.probe, sent.boot, sent.number % RANGE, sent.seconds, sent.counts)
        yield Piece(damage(intact), None) if rng.random() < 0.05 else Piece(intact, sent)


def bytes_of(pieces):
    return b"".join(piece.data for piece in pieces)


def cut_into_parts(pieces):
    """Some of the parts are short enough to leave probes silent."""
    starts = [at for at in range(len(pieces)) if at % (PACKETS // 5) in [0, 1, 40]]
    return [pieces[start:end] for start, end in zip(starts, starts[1:] + [len(pieces)])]


# The model

def counted(count, noun):
    return f"1 {noun}" if count == 1 else f"{count:,} {noun}s"


def verdict(last, sent):
    """Returns the kind of verdict, and the words of its notice if it has one."""
    if last is None:
        return "first", None
    if sent.boot > last.boot:
        return "restart", "accepted: the probe has restarted"
    if sent.boot < last.boot:
        return "old boot", f"rejected: straggler from before the restart to boot {last.boot}"

    # The counter can't show whole turns, so the shorter way round is the one that counts.
    ahead, behind = (sent.number - last.number) % RANGE, (last.number - sent.number) % RANGE
    if ahead == 0:
        return "repeat", "rejected: repeat of the last accepted sequence number"
    if ahead == 1:
        return "fresh", None
    sequence = last.number % RANGE
    if ahead < behind:
        return "gap", f"accepted: {counted(ahead - 1, 'packet')} missing after sequence {sequence}"
    if behind < ahead:
        return "straggler", f"rejected: straggler, behind sequence {sequence}"
    reason = f"ambiguous, exactly half the counter's range from sequence {sequence}"
    return "ambiguous", f"rejected: {reason}"


def judge(pieces, known):
    """Returns the verdict on each intact packet, and the state that they leave."""
    judged, state, offset = [], dict(known), 0
    for data, sent in pieces:
        if sent:
            last = state.get(sent.probe)
            kind, words = verdict(last, sent)
            judged.append(Judged(offset, sent, last, kind, words))
            if kind in ACCEPTED:
                state[sent.probe] = sent
        offset += len(data)
    return judged, state


def expected_rows(table, sent):
    for channel, count in sent.counts.items():
        middle = f",uncalibrated,{count},"
        if in_effect := [row for row in table[sent.probe, channel] if row[0] <= sent.seconds]:
            effective, offset, scale = max(in_effect)
            value = (count * decimal.Decimal(scale) + decimal.Decimal(offset)).normalize()
            middle = f"{value:f},calibrated,{count},{stamp(effective)}"
        position = f"{sent.boot},{sent.number % RANGE}"
        yield f"{stamp(sent.seconds)},{sent.probe},{channel},{middle},{position}"


def damage_notices(start, end):
    if start < end:
        yield f"byte {start}: damaged: skipped {end - start:,} bytes with no intact packet"


def expected_notices(judged, capture_size):
    last_packet_end = 0
    for offset, sent, _, _, words in judged:
        yield from damage_notices(last_packet_end, offset)
        last_packet_end = offset + PACKET_SIZE
        if words:
            position = f"boot {sent.boot}, sequence {sent.number % RANGE}"
            yield f"byte {offset}: probe {sent.probe}, {position}: {words}"
    yield from damage_notices(last_packet_end, capture_size)


def silence_notices(known, state):
    for probe, last in sorted(known.items()):
        if state[probe] is last:
            yield f"probe {probe}: silent: nothing accepted since {stamp(last.seconds)}"


def expected_report(table, pieces, known):
    judged, state = judge(pieces, known)
    accepted = [each.sent for each in judged if each.kind in ACCEPTED]
    rejected = len(judged) - len(accepted)
    damaged_bytes = sum(len(piece.data) for piece in pieces if not piece.sent)
    return Report(
        rows=[row for sent in accepted for row in expected_rows(table, sent)],
        notices=[*expected_notices(judged, len(bytes_of(pieces))), *silence_notices(known, state)],
        packet_counts=(
            f"{counted(len(accepted), 'packet')} accepted, {rejected:,} rejected, "
            f"{counted(damaged_bytes, 'damaged byte')} skipped"
        ),
        exit_code=0 if len(accepted) == len(pieces) else 1,
        state=state,
    )


def summary(report):
    uncalibrated = sum(",uncalibrated," in row for row in report.rows)
    readings = counted(len(report.rows), "reading")
    return f"{report.packet_counts}; {readings}, {uncalibrated:,} uncalibrated"


# Checks of the simulation and the model

def check_verdicts_follow_sending_order(judged):
    """Without jumps, the verdict follows from the order in which packets were really sent."""
    for _, sent, last, kind, _ in judged:
        if sent.probe not in JUMPY:
            assert (kind in ACCEPTED) == (last is None or sent.order > last.order)


def cases_of(table, judged):
    """Yields each kind of case that one packet is an example of."""
    _, sent, last, kind, _ = judged
    yield kind
    if last and sent.boot == last.boot:
        past_half = (sent.number - last.number) % RANGE - HALF
        if abs(past_half) <= 1:
            yield f"half the range {past_half:+}"
    if kind not in ACCEPTED:
        return
    if last and sent.seconds < last.seconds:
        yield "clock set back"
    if kind in ["fresh", "gap"] and sent.number % RANGE < last.number % RANGE:
        yield "rollover"
    for channel in sent.counts:
        times = [effective for effective, _, _ in table[sent.probe, channel]]
        if sent.seconds in times:
            yield "measured at the very second"
        if sent.seconds + 1 in times:
            yield "measured a second too early"


def check_every_case_comes_up(table, judged):
    """A change to the simulation mustn't quietly lose a kind of case."""
    seen = collections.Counter(case for each in judged for case in cases_of(table, each))
    for case in [
        "first", "fresh", "restart", "old boot", "repeat", "straggler", "ambiguous", "rollover",
        "half the range -1", "half the range +0", "half the range +1", "clock set back",
        "measured at the very second", "measured a second too early", "gap",
    ]:
        assert seen[case] >= 10, f"the season has only {seen[case]} of: {case}"


# Checks of the program. Each has a state file of its own, so they can run in any order.

def command(capture, *options):
    return [os.environ["PROGRAM"], capture, "-c", "table.csv", *options]


def run(capture, *options, input=None):
    return subprocess.run(command(capture, *options), input=input, capture_output=True)


def expect_lines(output, lines):
    for actual, expected in zip(output.decode().splitlines(), lines, strict=True):
        assert actual == expected, f"expected {expected}, but got {actual}"


def expect_report(result, report, first_notices=()):
    expect_lines(result.stdout, [HEADER, *report.rows])
    expect_lines(result.stderr, [*first_notices, *report.notices, summary(report)])
    assert result.returncode == report.exit_code, result.returncode


def expect_state(path, state):
    lines = [
        f"{probe},{last.boot},{last.number % RANGE},{stamp(last.seconds)}"
        for probe, last in sorted(state.items())
    ]
    with open(path, "rb") as file:
        expect_lines(file.read(), ["probe,boot,sequence,time"] + lines)


def check_whole_season(whole):
    started = time.monotonic()
    result = run("capture.bin")
    print(f"{time.monotonic() - started:.1f} s: {summary(whole)}")
    expect_report(result, whole)


def check_stopped_runs():
    """The readings don't fit in a pipe, so each run is stopped while it's still writing."""
    streams = {"stdout": subprocess.PIPE, "stderr": subprocess.DEVNULL}
    for stop, cause in [
        (lambda child: child.stdout.close(), signal.SIGPIPE),
        (lambda child: child.kill(), signal.SIGKILL),
    ]:
        with subprocess.Popen(command("capture.bin", "--state", "stopped.csv"), **streams) as child:
            child.stdout.read(10_000)
            stop(child)
            assert child.wait() == -cause, child.returncode
        assert not os.path.exists("stopped.csv")


def check_parts(table, parts, whole):
    """Running the parts in turn gives the readings and the final state of the whole season."""
    rows, state, silences = [], {}, 0
    for index, part in enumerate(parts):
        report = expected_report(table, part, state)
        result = run("-", "--state", "parts.csv", input=bytes_of(part))
        expect_report(result, report, ["starting a new state file"] if index == 0 else [])
        expect_state("parts.csv", report.state)
        rows += report.rows
        state = report.state
        silences += sum("silent" in notice for notice in report.notices)

    assert rows == whole.rows and state == whole.state
    assert silences >= 10


def check_one_probe_at_a_time(whole):
    """Each run takes one probe's readings, and leaves them all for the daily run."""
    for probe in [STEADY[1], JUMPY[-1]]:
        own = [row for row in whole.rows if row.split(",")[1] == str(probe)]
        result = run("capture.bin", "--state", "daily.csv", "--probe", str(probe))
        expect_report(result, whole._replace(rows=own), ["no state file yet"])
        assert own and not os.path.exists("daily.csv")

    expect_report(run("capture.bin", "--state", "daily.csv"), whole, ["starting a new state file"])
    expect_state("daily.csv", whole.state)


def main():
    table = write_table()
    pieces = list(received_pieces())
    with open("capture.bin", "wb") as capture:
        capture.write(bytes_of(pieces))

    judged, _ = judge(pieces, known={})
    check_verdicts_follow_sending_order(judged)
    check_every_case_comes_up(table, judged)

    whole = expected_report(table, pieces, known={})
    check_whole_season(whole)
    check_stopped_runs()
    check_parts(table, cut_into_parts(pieces), whole)
    check_one_probe_at_a_time(whole)


main()
