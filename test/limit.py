#!/usr/bin/env python3
"""Tries the built program on each side of the limit on a file's size."""
import os
import subprocess
import time

LIMIT = 1 << 48
COMMANDS = {"sum": 3, "product": 3, "division": 4}


def start(command, sizes):
    """Starts a command on sparse files. They're in memory, as ext4 can't hold one this large."""
    files = [os.memfd_create("number") for _ in sizes]
    for file, size in zip(files, sizes):
        os.ftruncate(file, size)
    arguments = [os.environ["PROGRAM"], command, *(f"/dev/fd/{file}" for file in files)]
    pipe = subprocess.PIPE
    return subprocess.Popen(arguments, pass_fds=files, stdout=pipe, stderr=pipe, text=True), files


def expect_no_verdict(run, file, reason):
    try:
        out, err = run.communicate(timeout=30)
    finally:
        run.kill()
    expected = f'limbcheck: "/dev/fd/{file}": {reason}\n'
    assert (run.returncode, out, err) == (2, "", expected), (run.args, run.returncode, out, err)


def expect_refusal(command, sizes, place):
    run, files = start(command, sizes)
    expect_no_verdict(run, files[place], "it's too large")


def bytes_read(run):
    with open(f"/proc/{run.pid}/io") as counts:
        return int(counts.readline().removeprefix("rchar:"))


def expect_streaming(command, sizes):
    """Reading it all would take hours, so once that's under way, this cuts the first file short."""
    run, files = start(command, sizes)
    deadline = time.monotonic() + 30
    try:
        while bytes_read(run) < 1 << 26:
            assert run.poll() is None, (run.args, run.returncode, run.stderr.read())
            assert time.monotonic() < deadline, run.args
            time.sleep(0.01)
    finally:
        os.ftruncate(files[0], 0)
    expect_no_verdict(run, files[0], "it has changed since it was read")


def main():
    expect_refusal("sum", [1 << 55] * 3, 0)
    for command, count in COMMANDS.items():
        expect_streaming(command, [LIMIT] * count)

        # The other files are as large as they may be, so streaming any of them would time out.
        for place in range(count):
            for size in LIMIT + 1, 1 << 56, (1 << 63) - 1:
                expect_refusal(command, [size if i == place else LIMIT for i in range(count)], place)


main()
