#!/usr/bin/env python3
"""Changes the damaged file through a memory mapping, while the built program is copying it."""
import glob
import mmap
import os
import signal
import subprocess
from pathlib import Path

SIZE = 1 << 30


def pause_during_copy(run):
    """Returns whether the run was paused before it could read the end of the file again."""
    while not glob.glob(".fixed.*"):
        if run.poll() is not None:
            return False
    os.kill(run.pid, signal.SIGSTOP)
    os.waitid(os.P_PID, run.pid, os.WSTOPPED | os.WEXITED | os.WNOWAIT)
    return any(os.path.getsize(name) < SIZE - (1 << 20) for name in glob.glob(".fixed.*"))


def save_while_changing(c):
    """Returns the exit code and the output, or None if the change came too late."""
    Path("fixed").write_bytes(b"older")

    # Only the first write to a page sets the file's times, until the page goes to the disk.
    c[0], c[-9] = 1, 0
    arguments = [os.environ["PROGRAM"], "sum", "--save", "fixed", "a", "b", "c"]
    run = subprocess.Popen(arguments, stdout=subprocess.PIPE, stderr=subprocess.PIPE, text=True)
    is_in_time = pause_during_copy(run)
    c[-9] = 1
    run.send_signal(signal.SIGCONT)
    out, err = run.communicate()
    return (run.returncode, out, err) if is_in_time else None


def main():
    for name, size in ("a", SIZE), ("b", 0), ("c", SIZE):
        with open(name, "wb") as file:
            file.truncate(size)

    with open("c", "r+b") as file, mmap.mmap(file.fileno(), SIZE) as c:
        outcome = save_while_changing(c) or save_while_changing(c) or save_while_changing(c)

    error = 'limbcheck: "fixed" can\'t be saved: "c": it has changed since it was read\n'
    assert outcome == (2, "", error), outcome
    assert Path("fixed").read_bytes() == b"older"
    assert sorted(os.listdir()) == ["a", "b", "c", "fixed"]


main()
