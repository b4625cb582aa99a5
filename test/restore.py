#!/usr/bin/env python3
"""Checks $PROGRAM's manifests against the real disk, and restores them as README.md says.

The trees are drawn, and have pipes, odd names and hard links to links. It runs in an empty folder.
"""
import os
import random
import shutil
import stat
import subprocess

NAMES = [b"a", b"a-b", b"b", b"\t", b"\n", b'"', b"\xff", b"-"]
LINK_KINDS = [b"link", b"broken", b"cycle"]


def run(*arguments):
    done = subprocess.run([os.environ["PROGRAM"], "-0", *arguments], capture_output=True, timeout=100)
    return done.returncode, done.stderr, done.stdout.split(b"\0")[:-1]


def manifest(*arguments):
    """Returns each path's kind and detail, after comparing them with the list and the report."""
    *ending, fields = run("-m", *arguments)
    *list_ending, listed = run(*arguments)
    lines = dict(zip(fields[1::3], zip(fields[0::3], fields[2::3])))
    assert ending == list_ending and fields[1::3] == sorted(lines)
    assert all(lines[path][0] != b"same" for path in listed)
    assert {detail for kind, detail in lines.values() if kind == b"same"} <= set(listed)
    return lines


def make_tree(rng):
    folders, others = [b"r"], []
    os.mkdir(b"r")
    for size in range(30):
        folder = rng.choice(folders)
        path, kind = folder + b"/" + rng.choice(NAMES), rng.randrange(8)
        if os.path.lexists(path):
            continue
        if kind < 2:
            os.mkdir(path)
        elif kind < 4:
            target = rng.choice(folders + others + [path, b"gone"])
            os.symlink(os.path.relpath(target, folder), path)
        elif kind < 6 and others:
            os.link(rng.choice(others), path, follow_symlinks=False)
        elif kind < 7:
            with open(path, "wb") as file:
                file.write(b"x" * size)
        else:
            os.mkfifo(path)
        (folders if kind < 2 else others).append(path)
    return folders + others


def restore(lines, top, source=lambda path: path):
    """Restores below `top`. `source` says where a `file` line's bytes are kept."""

    def turn(path):
        kind, detail = lines[path]
        if kind == b"same" and lines[detail][0] != b"folder":
            return (2,)
        return (1,) if kind in LINK_KINDS else (0, path.count(b"/"), kind == b"same")

    made = set()
    for path in sorted(lines, key=turn):
        (kind, detail), to = lines[path], top + path
        if kind == b"unreadable" or os.path.lexists(to):
            continue
        made.add(path)
        os.makedirs(os.path.dirname(to), exist_ok=True)
        if kind == b"folder":
            os.mkdir(to)
        elif kind == b"file":
            shutil.copyfile(source(path), to)
        elif kind == b"special":
            os.mkfifo(to)
        elif kind in LINK_KINDS:
            os.symlink(detail, to)
        elif lines[detail][0] == b"folder":
            subprocess.run(["ln", "-sr", top + detail, to], check=True)
        elif lines[detail][0] == b"link" and detail not in made:
            os.symlink(lines[detail][1], to)
        else:
            subprocess.run(["ln", "-P", top + detail, to], check=True)


def place(path):
    return os.path.realpath(os.path.dirname(path)), os.path.basename(path)


def check_lines(lines, top, followed=(), above=()):
    """Checks that each line is true of the tree at `top`."""
    for path, (kind, detail) in lines.items():
        is_same = kind == b"same"
        named, (kind, detail) = (detail, lines[detail]) if is_same else (path, (kind, detail))
        if kind in LINK_KINDS:
            assert place(path) in followed or os.readlink(top + path) == detail
        elif kind != b"unreadable":
            found = os.stat(top + path)
            is_kind = {b"folder": stat.S_ISDIR, b"file": stat.S_ISREG, b"special": stat.S_ISFIFO}[kind]
            assert is_kind(found.st_mode)
            assert place(path) in above or os.path.samefile(top + path, top + named)
            assert kind != b"file" or found.st_size == int(detail)


def check_tree(rng):
    paths = make_tree(rng)

    # One start, with no links followed, gives every name and is restored exactly.
    lines = manifest("r")
    assert sorted(lines) == sorted(paths)
    restore(lines, b"exact/")
    os.chdir("exact")
    assert manifest("r") == lines
    os.chdir("..")
    assert manifest("-t", "exact/r") == lines

    starts = [b"r"] + [rng.choice([b"", b"./"]) + path for path in rng.sample(paths, rng.randrange(4))]
    options = rng.choice([[], ["-L"]]) + rng.choice([[], ["-d", str(rng.randrange(4))]])
    lines = manifest(*options, *starts)
    assert all(start in lines for start in starts)
    check_lines(lines, b"")
    restore(lines, b"copy/")

    # A link that was followed as a start may have given way to what it leads to. A folder above a
    # start may have been made as a plain one before its `same` line had its turn, as in tree 2864.
    followed = [place(start) for start in starts if os.path.exists(start)]
    above = [place(start[:at]) for start in starts for at in range(2, len(start)) if start[at] == ord("/")]
    check_lines(lines, b"copy/", followed, above)


def check_overlapping_starts(file, *arguments):
    os.makedirs(os.path.dirname(b"snap/" + file))
    with open(b"snap/" + file, "wb") as opened:
        opened.write(b"photo")
    lines = manifest("-t", *arguments)
    restore(lines, b"copy/", lambda _: b"snap/" + file)
    check_lines(lines, b"copy/")
    assert os.path.getsize(b"copy/" + file) == 5
    shutil.rmtree("snap")
    shutil.rmtree("copy")


check_overlapping_starts(b"home/data/photo", "-d", "1", "snap/home", "./snap/home/data")
check_overlapping_starts(b"home/data/old/scans/p", "snap/home", "./snap/home/data", "./snap/home/data/old/scans")

for seed in [*range(300), 2864]:
    os.mkdir("tree")
    os.chdir("tree")
    try:
        check_tree(random.Random(seed))
    except Exception:
        print(f"failed on tree {seed}")
        raise
    os.chdir("..")
    shutil.rmtree("tree")
