#!/usr/bin/env python3
"""Checks $PROGRAM's manifests against the real disk, and restores them by examples/restore_manifest.py.

The trees are drawn, and have pipes, odd names and hard links to links. It runs in an empty folder.
"""
import os
import random
import shutil
import stat
import subprocess
import sys

sys.dont_write_bytecode = True
sys.path.insert(0, os.path.join(os.path.dirname(os.path.abspath(__file__)), "..", "examples"))
from restore_manifest import LINK_KINDS, read_manifest, restore, under

NAMES = [b"a", b"a-b", b"b", b"\t", b"\n", b'"', b"\xff", b"-"]


def run(*arguments):
    done = subprocess.run([os.environ["PROGRAM"], "-0", *arguments], capture_output=True, timeout=100)
    return done.returncode, done.stderr, done.stdout


def manifest(*arguments):
    """Returns each path's kind and detail, after comparing them with the list and the report."""
    *ending, output = run("-m", *arguments)
    *list_ending, list_output = run(*arguments)
    lines, listed = read_manifest(output), list_output.split(b"\0")[:-1]
    assert ending == list_ending and output.split(b"\0")[:-1][1::3] == sorted(lines)
    assert all(lines[path][0] != b"same" for path in listed)
    assert {detail for kind, detail in lines.values() if kind == b"same"} <= set(listed)
    return lines


def make_tree(rng):
    folders, others = [b"r"], []
    os.mkdir(b"r")
    for size in range(30):
        folder = rng.choice(folders)
        path, kind = folder + b"/" + rng.choice(NAMES), rng.randrange(8)
        if os.path.lexists(path):
            continue
        if kind < 2:
            os.mkdir(path)
        elif kind < 4:
            target = rng.choice(folders + others + [path, b"gone"])
            os.symlink(os.path.relpath(target, folder), path)
        elif kind < 6 and others:
            os.link(rng.choice(others), path, follow_symlinks=False)
        elif kind < 7:
            with open(path, "wb") as file:
                file.write(b"x" * size)
        else:
            os.mkfifo(path)
        (folders if kind < 2 else others).append(path)
    return folders + others


def place(path):
    return os.path.realpath(os.path.dirname(path)), os.path.basename(path)


def places_above(starts, least=1):
    return [place(start[:at]) for start in starts for at in range(least, len(start)) if start[at] == ord("/")]


def check_lines(lines, top, followed=(), above=()):
    """Checks that each line is true of the tree at `top`."""
    for path, (kind, detail) in lines.items():
        is_same = kind == b"same"
        named, (kind, detail) = (detail, lines[detail]) if is_same else (path, (kind, detail))
        if kind in LINK_KINDS:
            assert place(path) in followed or os.readlink(under(top, path)) == detail
        elif kind != b"unreadable":
            found = os.stat(under(top, path))
            is_kind = {b"folder": stat.S_ISDIR, b"file": stat.S_ISREG, b"special": stat.S_ISFIFO}[kind]
            assert is_kind(found.st_mode)
            assert place(path) in above or os.path.samefile(under(top, path), under(top, named))
            assert kind != b"file" or found.st_size == int(detail)


def check_tree(rng):
    paths = make_tree(rng)

    # One start, with no links followed, gives every name and is restored exactly.
    lines = manifest("r")
    assert sorted(lines) == sorted(paths)
    restore(lines, b"exact/")
    os.chdir("exact")
    assert manifest("r") == lines
    os.chdir("..")
    assert manifest("-t", "exact/r") == lines

    starts = [b"r"] + [rng.choice([b"", b"./"]) + path for path in rng.sample(paths, rng.randrange(4))]
    options = rng.choice([[], ["-L"]]) + rng.choice([[], ["-d", str(rng.randrange(4))]])
    check_restored(options, starts)


def check_restored(options, starts):
    lines = manifest(*options, *starts)
    assert all(start in lines for start in starts)
    check_lines(lines, b"")
    restore(lines, b"copy/")

    # A link that was followed as a start may have given way to what it leads to. A folder above a
    # start may have had to be a plain one, as `check_folder_listed_below_itself` shows.
    followed = [place(start) for start in starts if os.path.exists(start)]
    check_lines(lines, b"copy/", followed, places_above(starts, 2))


def check_folder_listed_below_itself():
    """The folder `r/a/sub` is listed as `r/a/sub/self`, and its own name is `same` for that path.

    It can't be restored as a link to a path that passes through it, so it's made as a plain folder.
    """
    os.makedirs("r/a/sub")
    os.symlink(".", "r/a/self")
    os.symlink(".", "r/a/sub/self")
    options, starts = ["-L", "-d", "1"], [b"r", b"./r/a/self", b"r/a/sub/self"]
    assert manifest(*options, *starts)[b"./r/a/self/sub"] == (b"same", b"r/a/sub/self")
    check_restored(options, starts)
    assert not os.path.islink("copy/r/a/sub")


def untrue_lines(lines, top, above=()):
    """Returns the kinds and details of the lines that aren't true of the tree at `top`."""
    untrue = set()
    for path, (kind, detail) in lines.items():
        named = detail if kind == b"same" else path
        try:
            check_lines({path: (kind, detail), named: lines[named]}, top, above=above)
        except (AssertionError, OSError):
            untrue.add((kind, *lines[named]))
    return untrue


def spell(rng, path):
    """Returns one of the ways to name this path, or the folder that holds it."""
    real_folders = [name for name in sorted(os.listdir(b".")) if stat.S_ISDIR(os.lstat(name).st_mode)]
    detour = [rng.choice(real_folders) + b"/../"] if real_folders else []
    before = rng.choice([b"", b"", b"./", b"../r/", os.getcwdb() + b"/", *detour])
    can_go_up = path != b"." and stat.S_ISDIR(os.lstat(path).st_mode)
    return before + path + rng.choice([b"", b"", b"", b"/.", b"/.." if can_go_up else b""])


def check_trimmed(rng):
    """Checks that what comes back from a manifest also comes back from the trimmed one."""
    # A link with a second name may lead up and out of the tree, so there's nothing near it.
    os.makedirs("up/" * 10)
    os.chdir("up/" * 10)
    paths = [path[2:] or b"." for path in make_tree(rng)]
    os.chdir("r")
    folders = [path for path in paths if os.path.isdir(path)]
    for _ in range(5):
        starts = [spell(rng, rng.choice(rng.choice([folders, folders, paths]))) for _ in range(rng.randrange(2, 5))]
        options = rng.choice([[], ["-L"]]) + rng.choice([[], ["-d", str(rng.randrange(4))]])
        whole, trimmed = manifest(*options, "--", *starts), manifest("-t", *options, "--", *starts)

        # Only a path that stays whole may lead out of the restore's folder.
        assert all(path in whole for path in trimmed if os.path.normpath(path).startswith(b"..")), starts

        # No two files have the same size.
        files = {detail: path for path, (kind, detail) in whole.items() if kind == b"file"}
        assert sorted(files) == sorted(detail for kind, detail in trimmed.values() if kind == b"file")
        os.mkdir("../copy")
        restore(whole, b"../copy/whole/top/")
        restore(trimmed, b"../copy/trimmed/top/", lambda path: files[trimmed[path][1]])

        # As in `check_restored`, a `same` folder above a start may have had to be a plain one.
        lost = untrue_lines(trimmed, b"../copy/trimmed/top/", places_above(starts))
        lost -= untrue_lines(whole, b"../copy/whole/top/")
        assert not lost, (options, starts, lost)
        shutil.rmtree("../copy")
    os.chdir("../" * 11)


def check_overlapping_starts(file, *arguments):
    os.makedirs(os.path.dirname(b"snap/" + file))
    with open(b"snap/" + file, "wb") as opened:
        opened.write(b"photo")
    lines = manifest("-t", *arguments)
    restore(lines, b"copy/", lambda _: b"snap/" + file)
    check_lines(lines, b"copy/")
    assert os.path.getsize(b"copy/" + file) == 5


def in_new_folder(name, check, *arguments):
    os.mkdir("tree")
    os.chdir("tree")
    try:
        check(*arguments)
    except Exception:
        print(f"{check.__name__} failed on {name}")
        raise
    os.chdir("..")
    shutil.rmtree("tree")


def main():
    for file, *arguments in [
        (b"home/data/photo", "-d", "1", "snap/home", "./snap/home/data"),
        (b"home/data/old/scans/p", "snap/home", "./snap/home/data", "./snap/home/data/old/scans"),
    ]:
        in_new_folder(file, check_overlapping_starts, file, *arguments)
    in_new_folder("its own tree", check_folder_listed_below_itself)
    for check, count in [(check_tree, 300), (check_trimmed, 100)]:
        for seed in range(count):
            in_new_folder(f"seed {seed}", check, random.Random(seed))


if __name__ == "__main__":
    main()
