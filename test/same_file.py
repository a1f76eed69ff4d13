#!/usr/bin/env python3
"""Gives one file two jobs in a run of $PROGRAM, under each kind of name that it could have."""
import itertools
import os
import pty
import shutil
import socket
import subprocess
from pathlib import Path

EXAMPLES = Path(__file__).resolve().parent.parent / "examples"
STATE = b"probe,boot,sequence,time\n101,3,0,2026-02-01T00:00:00Z\n"
INPUTS = ["capture.bin", "-c", "calibration.csv"]
FILES = {"capture": "capture.bin", "table": "calibration.csv", "state file": "state.csv"}
WITH_AND_WITHOUT_PROBE = [["--probe", "101"], []]


def run(arguments, **streams):
    streams = {"stdout": subprocess.PIPE, "stderr": subprocess.PIPE, **streams}
    return subprocess.run([os.environ["PROGRAM"], *arguments], timeout=60, **streams)


def names_of(file):
    return [file, f"./{file}", os.path.abspath(file), f"here/{file}", f"soft-{file}", f"hard-{file}"]


def make_files():
    for file in ["capture.bin", "calibration.csv"]:
        shutil.copyfile(EXAMPLES / file, file)
    Path("state.csv").write_bytes(STATE)
    os.symlink(".", "here")
    os.mkfifo("fifo")
    for file in [*FILES.values(), "fifo"]:
        os.symlink(file, f"soft-{file}")
        os.link(file, f"hard-{file}")


def check_output_to_the_state():
    """Whether the shell appends with >> or empties the file with >, the run is refused."""
    for streams, mode, probe_option in itertools.product(
        [["stdout"], ["stderr"], ["stdout", "stderr"]], ["ab", "wb"], WITH_AND_WITHOUT_PROBE
    ):
        for name in names_of("state.csv") + [f"/dev/{stream}" for stream in streams]:
            Path("state.csv").write_bytes(STATE)
            with open("state.csv", mode) as file:
                before = Path("state.csv").read_bytes()
                arguments = [*INPUTS, "--state", name, *probe_option]
                result = run(arguments, **dict.fromkeys(streams, file))

            case = f"{streams} to {name}, {mode}, {probe_option}: exit code {result.returncode}"
            assert result.returncode == 2 and not result.stdout, case
            if "stderr" not in streams:
                message = f"gasprobe: {name}: standard output goes to the state file\n"
                assert result.stderr.decode() == message, case
                added = ""
            elif probe_option:
                added = ""
            else:
                added = f"gasprobe: {name}: standard error goes to the state file: delete this line\n"
            assert Path("state.csv").read_bytes() == before + added.encode(), case


def check_probe_with_another_fault():
    """With --probe, no other refusal gets into the state file first."""
    Path("state.csv").write_bytes(STATE)
    for inputs in [["x", "-c", "calibration.csv"], ["capture.bin", "-c", "capture.bin"]]:
        with open("state.csv", "ab") as file:
            result = run([*inputs, "--state", "state.csv", "--probe", "101"], stderr=file)
        assert result.returncode == 2 and Path("state.csv").read_bytes() == STATE, inputs


def check_output_to_a_copy():
    """Another file is fine, even with the same contents, and with both streams in it."""
    for path in ["copy.csv", "own.csv"]:
        Path(path).write_bytes(STATE)
    with open("copy.csv", "ab") as file:
        result = run([*INPUTS, "--state", "own.csv"], stdout=file, stderr=file)
    assert result.returncode == 1 and Path("own.csv").read_bytes() != STATE
    assert Path("copy.csv").read_text().count("calibrated,") == 6


def arguments_for(names):
    capture, table, state = {**FILES, **names}.values()
    return [capture, "-c", table, "--state", state]


def expect_same(names, **streams):
    for probe_option in WITH_AND_WITHOUT_PROBE:
        result = run(arguments_for(names) + probe_option, **streams)
        case = f"{names}, {probe_option}: exit code {result.returncode}, {result.stderr}"
        assert result.returncode == 2 and result.stdout == b"", case
        first, second = names
        message = f"gasprobe: the {first} and the {second} are the same file or stream\n"
        assert result.stderr.decode() == message, case
        assert Path("state.csv").read_bytes() == STATE, case


def check_inputs_from_one_source():
    """Nothing writes to the named pipe, the socket or the terminal, so a read would never end."""
    Path("state.csv").write_bytes(STATE)
    sockets, terminal = socket.socketpair(), pty.openpty()
    for first, second in itertools.combinations(FILES, 2):
        inputs = ["/dev/stdin", "/dev/fd/0"] + (["-"] if first == "capture" else [])
        for one, other in itertools.product(inputs, ["/dev/stdin", "/proc/self/fd/0"]):
            expect_same({first: one, second: other}, input=Path(FILES[second]).read_bytes())
            expect_same({first: one, second: other}, stdin=sockets[0])
            expect_same({first: one, second: other}, stdin=terminal[1])

        for file in [FILES[first], FILES[second], "fifo"]:
            with open(file, "r+b", buffering=0) as source:
                for one, other in itertools.product([file, *inputs], names_of(file)):
                    expect_same({first: one, second: other}, stdin=source)


def check_one_pipe_without_a_state_file():
    """The table would use up the pipe, and leave an empty capture."""
    result = run(["-", "-c", "/dev/stdin"], input=Path("calibration.csv").read_bytes())
    assert result.returncode == 2 and result.stdout == b""
    assert result.stderr == b"gasprobe: the capture and the table are the same file or stream\n"


def check_inputs_from_their_own_sources():
    """Standard input may be any input's file if it isn't read twice, and two pipes aren't one."""
    Path("state.csv").write_bytes(STATE)
    for file in FILES.values():
        with open(file, "rb") as source:
            result = run(arguments_for({}) + ["--probe", "101"], stdin=source)
        assert result.returncode == 1 and result.stdout.count(b"calibrated,") == 5, file

    with subprocess.Popen(["cat", "calibration.csv"], stdout=subprocess.PIPE) as writer:
        pipe = writer.stdout.fileno()
        capture = Path("capture.bin").read_bytes()
        result = run(["-", "-c", f"/dev/fd/{pipe}"], input=capture, pass_fds=[pipe])
    assert result.returncode == 1 and result.stdout.count(b"calibrated,") == 6


make_files()
check_output_to_the_state()
check_probe_with_another_fault()
check_output_to_a_copy()
check_inputs_from_one_source()
check_one_pipe_without_a_state_file()
check_inputs_from_their_own_sources()
