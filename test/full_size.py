#!/usr/bin/env python3
# Runs the built program, $PROGRAM, on as much data as the spec speaks of, and checks its answers
# without any of its code.
import os
import random
import select
import signal
import struct
import subprocess
import time

PROGRAM = os.environ["PROGRAM"]
WIRINGS = 20_000
FRAMES = 3_000_000
MAX_SECONDS = 10

rng = random.Random(1)


def timed_run(arguments, data=None, **options):
    start = time.monotonic()
    done = subprocess.run([PROGRAM, *arguments], input=data, capture_output=True, **options)
    seconds = time.monotonic() - start
    print(f"{' '.join(arguments)}: {seconds:.2f} s")
    assert seconds < MAX_SECONDS
    return done.returncode, done.stdout, done.stderr.decode()


# A pipe is answered on one core and a large file on several, and the two have to agree.
def run(arguments, data, error=""):
    with open("input", "wb") as file:
        file.write(data)
    code, output, printed_error = timed_run(arguments, data)
    assert (code, printed_error) == (1 if error else 0, error)
    assert timed_run([*arguments, "input"], b"") == (code, output, printed_error)
    return output


def describe(wiring):
    return " ".join(map(str, wiring)) + "\n"


def lamps_lit(wiring, sent):
    return sum(1 << lamp for bit, lamp in enumerate(wiring) if sent >> bit & 1)


def check_batch():
    # Bit i of the kth frame is bit k of i, so these six frames tell all 64 lamps apart.
    frames = [sum(1 << i for i in range(64) if i >> k & 1) for k in range(6)]
    wirings = [rng.sample(range(64), 64) for _ in range(WIRINGS)]
    described = [describe(wiring).encode() for wiring in wirings]
    lines = run(["batch"], b"".join(described)).decode().splitlines()
    assert len(lines) == WIRINGS
    for wiring, line in zip(wirings, lines):
        swaps = [[int(number, 0) for number in swap.split(":")] for swap in line.split()]
        assert len(swaps) <= 11 and all(mask != 0 for _, mask in swaps), line
        for frame in frames:
            x = frame
            for distance, mask in swaps:
                t = (x ^ (x >> distance)) & mask
                x ^= t ^ (t << distance)
            assert lamps_lit(wiring, x) == frame, wiring

    # Deep in the file, a proper cube gets no swaps, and then a lamp outside the cube stops it.
    good = WIRINGS // 2
    described[good:good] = [describe(range(64)).encode(), describe([64, *range(1, 64)]).encode()]
    reason = "bit 0 has lamp 64, which is outside the cube: the lamps are 0 to 63"
    output = run(["batch"], b"".join(described), f"cube: line {good + 2}: {reason}\n")
    assert output.decode().splitlines() == [*lines[:good], ""]


def as_hex(frames):
    return b"".join(b"0x%016x\n" % frame for (frame,) in struct.iter_unpack("<Q", frames))


def check_correct(wiring):
    frames = rng.randbytes(8 * FRAMES)
    corrected = run(["correct", "wiring", "--binary"], frames)
    assert len(corrected) == len(frames)

    # With the frames joined into one number, a shift and a mask pick one bit of them all.
    intended, sent = int.from_bytes(frames, "little"), int.from_bytes(corrected, "little")
    lowest_bits = int.from_bytes(struct.pack("<Q", 1) * FRAMES, "little")
    for bit, lamp in enumerate(wiring):
        assert ((sent >> bit) ^ (intended >> lamp)) & lowest_bits == 0, f"lamp {lamp} is wrong"

    error = "cube: the last frame has only 3 of its 8 bytes\n"
    assert run(["correct", "wiring", "--binary"], frames + b"cut", error) == corrected

    lines, corrected_lines = as_hex(frames), as_hex(corrected)
    assert run(["correct", "wiring"], lines) == corrected_lines
    assert run(["correct", "wiring"], lines.replace(b"0x", b"")) == corrected_lines

    good = FRAMES // 2
    at = good * len("0x0123456789abcdef\n")
    error = f"cube: line {good + 1} isn't a frame of 16 hex digits\n"
    assert run(["correct", "wiring"], lines[:at] + b"?" + lines[at:], error) == corrected_lines[:at]

    check_redirected(lines, corrected_lines)


# After `< file`, the frames begin wherever an earlier reader left off.
def check_redirected(lines, corrected_lines):
    with open("input", "wb") as file:
        file.write(lines)
    for cores, skipped in [(1, 0), (2, 0), (3, 0), (3, lines.index(b"\n") + 1)]:
        with open("input", "rb", buffering=0) as file:
            file.seek(skipped)
            settings = {**os.environ, "STET_CORES": str(cores)}
            outcome = timed_run(["correct", "wiring"], stdin=file, env=settings)
            assert outcome == (0, corrected_lines[skipped:], "")


# The lost answers are reported, and not the bad line that follows them.
def check_full_disk():
    for count in [1, FRAMES]:
        with open("input", "wb") as file:
            file.write(b"0123456789abcdef\n" * count + b"?\n")
        with open("/dev/full", "wb") as full:
            command = [PROGRAM, "correct", "wiring", "input"]
            done = subprocess.run(command, stdout=full, stderr=subprocess.PIPE)
        assert done.returncode == 2 and b"full" in done.stderr, done


def check_reader_that_leaves():
    with open("input", "wb") as file:
        file.write(bytes(8 * FRAMES))
    command = [PROGRAM, "correct", "wiring", "--binary", "input"]
    with subprocess.Popen(command, stdout=subprocess.PIPE) as process:
        process.stdout.read(1_000_000)
        process.stdout.close()
        assert process.wait(MAX_SECONDS) == -signal.SIGPIPE  # A shell shows this as 141.


def check_live_frames(wiring):
    pipe = subprocess.PIPE
    with subprocess.Popen([PROGRAM, "correct", "wiring"], stdin=pipe, stdout=pipe) as process:
        for frame in [1, 2, 3]:
            process.stdin.write(b"%016x\n" % frame)
            process.stdin.flush()
            assert select.select([process.stdout], [], [], MAX_SECONDS)[0], "a frame was held back"
            assert lamps_lit(wiring, int(process.stdout.readline(), 16)) == frame
    assert process.returncode == 0


wiring = rng.sample(range(64), 64)
with open("wiring", "w") as file:
    file.write(describe(wiring))

check_batch()
check_correct(wiring)
check_full_disk()
check_reader_that_leaves()
check_live_frames(wiring)
