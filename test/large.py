#!/usr/bin/env python3
"""Runs the built program on large numbers, with Python's arithmetic as the reference."""
import os
import random
import subprocess

MIB = 1 << 20
rng = random.Random(1)


def run(command, names):
    done = subprocess.run([os.environ["PROGRAM"], command, *names], capture_output=True, text=True)
    assert done.stderr == "", done.stderr
    return done.returncode, done.stdout


def save(name, value):
    with open(name, "wb") as file:
        file.write(value.to_bytes((value.bit_length() + 7) // 8, "little"))


def flip_bits(name, position, mask):
    """Changes a word of a file, and returns what it was."""
    with open(name, "r+b") as file:
        file.seek(8 * position)
        word = int.from_bytes(file.read(8), "little")
        file.seek(8 * position)
        file.write((word ^ mask).to_bytes(8, "little"))
    return word


def expect_pass(command, names):
    code, out = run(command, names)
    assert code == 0 and "probabilistic" in out, out


def expect_repair(command, names, name, position, mask):
    right = flip_bits(name, position, mask)
    code, out = run(command, names)
    assert code == 3, out
    assert f"file      {name}\n" in out and f"word      {position} (" in out, out
    assert f"proposed  0x{right:016x}" in out, out
    assert flip_bits(name, position, mask) == right ^ mask


def try_damage(command, values, results):
    names = "abcd"[: len(values)]
    for name, value in zip(names, values):
        save(name, value)
    expect_pass(command, names)

    for name in results:
        top = (os.path.getsize(name) - 1) // 8
        for position in [0, rng.randrange(top), top]:
            for mask in [1 << rng.randrange(64), rng.getrandbits(64)]:
                expect_repair(command, names, name, position, mask)

        flip_bits(name, 0, 1)
        flip_bits(name, top, 1)
        code, out = run(command, names)
        assert code == 1 and "no single word" in out, out
        flip_bits(name, 0, 1)
        flip_bits(name, top, 1)


def main():
    large, other = rng.getrandbits(8 * (9 * MIB + 3)), rng.getrandbits(8 * 5 * MIB)
    small = rng.getrandbits(8 * 301)
    ones = (1 << 8 * 9 * MIB) - 1
    try_damage("sum", [large, other, large + other], "c")
    try_damage("sum", [ones, ones, 2 * ones], "c")
    try_damage("product", [large, small, large * small], "c")
    try_damage("division", [large, small, *divmod(large, small)], "cd")

    # This remainder differs from its divisor only in the lowest words.
    try_damage("division", [small * large + large - 1, large, small, large - 1], "cd")


main()
