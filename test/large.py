#!/usr/bin/env python3
"""Runs the built program, $PROGRAM, on real threads over a large tangle. It runs in an empty folder."""
import os
import random
import subprocess


def make_tangle():
    """Makes 5,000 folders, 50,000 files, and 10,000 links among them."""
    rng = random.Random(1)
    folders, files = ["top"], []
    os.mkdir("top")
    for i in range(5000):
        folders.append(f"{rng.choice(folders)}/d{i}")
        os.mkdir(folders[-1])
    for i in range(50000):
        files.append(f"{rng.choice(folders)}/f{i}")
        os.close(os.open(files[-1], os.O_CREAT))
    for i in range(5000):
        os.symlink(os.path.abspath(rng.choice(folders)), f"{rng.choice(folders)}/s{i}")
        os.link(rng.choice(files), f"{rng.choice(folders)}/h{i}")
    return len(folders) + len(files)


def plain_walk():
    seen, listed, level = set(), [], ["top"]
    while level:
        below = []
        for path in sorted(level):
            stat = os.stat(path)
            if (stat.st_dev, stat.st_ino) not in seen:
                seen.add((stat.st_dev, stat.st_ino))
                listed.append(path)
                if os.path.isdir(path):
                    below += [f"{path}/{name}" for name in os.listdir(path)]
        level = below
    return sorted(listed)


count = make_tangle()
expected = plain_walk()
assert len(expected) == count
reports = set()
for readers in ["1", "4", "4", "255"]:
    command = [os.environ["PROGRAM"], "-L", "-j", readers, "top"]
    done = subprocess.run(command, capture_output=True, text=True, timeout=100, check=True)
    assert done.stdout.splitlines() == expected, f"the list is wrong with {readers} readers"
    reports.add(done.stderr)
assert len(reports) == 1 and reports.pop().startswith("loop: ")

# The manifest has the same report, the list's paths, and a `same` line for each link.
manifests = set()
for readers in ["1", "4", "255"]:
    command = [os.environ["PROGRAM"], "-m", "-L", "-j", readers, "top"]
    with_manifest = subprocess.run(command, capture_output=True, text=True, timeout=100, check=True)
    assert with_manifest.stderr == done.stderr
    manifests.add(with_manifest.stdout)
assert len(manifests) == 1
lines = [line.split("\t") for line in manifests.pop().splitlines()]
assert [path for kind, path, _ in lines if kind != "same"] == expected
others = {path: detail for kind, path, detail in lines if kind == "same"}
assert len(others) == 10000 and set(others.values()) <= set(expected)
assert all(os.path.samefile(path, detail) for path, detail in others.items())

# Trimmed, they're the same from wherever the tangle is reached.
for options, whole in [([], done), (["-m"], with_manifest)]:
    command = [os.environ["PROGRAM"], "-t", *options, "-L", os.path.abspath("top")]
    trimmed = subprocess.run(command, capture_output=True, text=True, timeout=100, check=True)
    assert trimmed.stdout == whole.stdout

# Many starts, each of which stays whole only because the one before it does.
starts = ["other/n0"] + [f"n{i + 1}/n{i}" for i in range(30000)]
command = [os.environ["PROGRAM"], "-t", "-m", *starts, "snap/free"]
trimmed = subprocess.run(command, capture_output=True, text=True, timeout=100)
assert trimmed.stdout.splitlines() == [f"unreadable\t{path}\t-" for path in sorted(starts + ["free"])]

# The same, where each clash is with the way to the next start.
starts = ["n0/."] + [f"./n{i + 1}/n{i}" for i in range(10000)]
for i in range(10001):
    os.mkdir(f"n{i}")
for start in starts[1:]:
    os.close(os.open(start, os.O_CREAT))
command = [os.environ["PROGRAM"], "-t", "-d", "0", *starts]
trimmed = subprocess.run(command, capture_output=True, text=True, timeout=100, check=True)
assert trimmed.stdout.splitlines() == sorted(starts)
