#!/usr/bin/env python3
"""Checks $PROGRAM's manifests against the real disk, and restores them as README.md says.

The trees are drawn, and have pipes, odd names and hard links to links. It runs in an empty folder.
"""
import os
import random
import shutil
import stat
import subprocess

NAMES = [b"a", b"a-b", b"b", b"\t", b"\n", b'"', b"\xff", b"-"]
LINK_KINDS = [b"link", b"broken", b"cycle"]


def run(*arguments):
    done = subprocess.run([os.environ["PROGRAM"], "-0", *arguments], capture_output=True, timeout=100)
    return done.returncode, done.stderr, done.stdout.split(b"\0")[:-1]


def manifest(*arguments):
    """Returns each path's kind and detail, after comparing them with the list and the report."""
    *ending, fields = run("-m", *arguments)
    *list_ending, listed = run(*arguments)
    lines = dict(zip(fields[1::3], zip(fields[0::3], fields[2::3])))
    assert ending == list_ending and fields[1::3] == sorted(lines)
    assert all(lines[path][0] != b"same" for path in listed)
    assert {detail for kind, detail in lines.values() if kind == b"same"} <= set(listed)
    return lines


def make_tree(rng):
    folders, others = [b"r"], []
    os.mkdir(b"r")
    for size in range(30):
        folder = rng.choice(folders)
        path, kind = folder + b"/" + rng.choice(NAMES), rng.randrange(8)
        if os.path.lexists(path):
            continue
        if kind < 2:
            os.mkdir(path)
        elif kind < 4:
            target = rng.choice(folders + others + [path, b"gone"])
            os.symlink(os.path.relpath(target, folder), path)
        elif kind < 6 and others:
            os.link(rng.choice(others), path, follow_symlinks=False)
        elif kind < 7:
            with open(path, "wb") as file:
                file.write(b"x" * size)
        else:
            os.mkfifo(path)
        (folders if kind < 2 else others).append(path)
    return folders + others


def under(top, path):
    return os.path.normpath(top + path)


def restore(lines, top, source=lambda path: path):
    """Restores below `top`. `source` says where a `file` line's bytes are kept."""

    def paths_of(*kinds):
        return [path for path in lines if lines[path][0] in kinds]

    def make_folder(to):
        if os.path.lexists(to):
            return
        make_folder(os.path.dirname(to))
        # Once it's taken from `aliases`, a DETAIL that has to wait for it makes it a plain folder.
        if detail := aliases.pop(to, None):
            make_folder(detail)
        if os.path.lexists(to):
            return
        if detail:
            subprocess.run(["ln", "-sr", detail, to], check=True)
        else:
            os.mkdir(to)

    os.makedirs(top)
    folders = [under(top, path) for path in paths_of(b"folder")]
    same = {path: lines[path][1] for path in paths_of(b"same")}
    aliases = {under(top, path): under(top, detail) for path, detail in same.items() if lines[detail][0] == b"folder"}
    for to in folders:
        aliases.pop(to, None)
    others = paths_of(b"file", b"special") + paths_of(*LINK_KINDS) + list(same)
    for to in [*aliases, *folders] + [os.path.dirname(under(top, path)) for path in others]:
        make_folder(to)

    made = set()
    for path in others:
        (kind, detail), to = lines[path], under(top, path)
        if os.path.lexists(to):
            continue
        made.add(path)
        if kind == b"file":
            shutil.copyfile(source(path), to)
        elif kind == b"special":
            os.mkfifo(to)
        elif kind in LINK_KINDS:
            os.symlink(detail, to)
        elif lines[detail][0] == b"link" and detail not in made:
            os.symlink(lines[detail][1], to)
        else:
            subprocess.run(["ln", "-P", under(top, detail), to], check=True)


def place(path):
    return os.path.realpath(os.path.dirname(path)), os.path.basename(path)


def places_above(starts, least=1):
    return [place(start[:at]) for start in starts for at in range(least, len(start)) if start[at] == ord("/")]


def check_lines(lines, top, followed=(), above=()):
    """Checks that each line is true of the tree at `top`."""
    for path, (kind, detail) in lines.items():
        is_same = kind == b"same"
        named, (kind, detail) = (detail, lines[detail]) if is_same else (path, (kind, detail))
        if kind in LINK_KINDS:
            assert place(path) in followed or os.readlink(under(top, path)) == detail
        elif kind != b"unreadable":
            found = os.stat(under(top, path))
            is_kind = {b"folder": stat.S_ISDIR, b"file": stat.S_ISREG, b"special": stat.S_ISFIFO}[kind]
            assert is_kind(found.st_mode)
            assert place(path) in above or os.path.samefile(under(top, path), under(top, named))
            assert kind != b"file" or found.st_size == int(detail)


def check_tree(rng):
    paths = make_tree(rng)

    # One start, with no links followed, gives every name and is restored exactly.
    lines = manifest("r")
    assert sorted(lines) == sorted(paths)
    restore(lines, b"exact/")
    os.chdir("exact")
    assert manifest("r") == lines
    os.chdir("..")
    assert manifest("-t", "exact/r") == lines

    starts = [b"r"] + [rng.choice([b"", b"./"]) + path for path in rng.sample(paths, rng.randrange(4))]
    options = rng.choice([[], ["-L"]]) + rng.choice([[], ["-d", str(rng.randrange(4))]])
    lines = manifest(*options, *starts)
    assert all(start in lines for start in starts)
    check_lines(lines, b"")
    restore(lines, b"copy/")

    # A link that was followed as a start may have given way to what it leads to. A folder above a
    # start may have been made as a plain one before its `same` line had its turn, as in tree 2864.
    followed = [place(start) for start in starts if os.path.exists(start)]
    check_lines(lines, b"copy/", followed, places_above(starts, 2))


def untrue_lines(lines, top, above=()):
    """Returns the kinds and details of the lines that aren't true of the tree at `top`."""
    untrue = set()
    for path, (kind, detail) in lines.items():
        named = detail if kind == b"same" else path
        try:
            check_lines({path: (kind, detail), named: lines[named]}, top, above=above)
        except (AssertionError, OSError):
            untrue.add((kind, *lines[named]))
    return untrue


def spell(rng, path):
    """Returns one of the ways to name this path, or the folder that holds it."""
    real_folders = [name for name in sorted(os.listdir(b".")) if stat.S_ISDIR(os.lstat(name).st_mode)]
    detour = [rng.choice(real_folders) + b"/../"] if real_folders else []
    before = rng.choice([b"", b"", b"./", b"../r/", os.getcwdb() + b"/", *detour])
    can_go_up = path != b"." and stat.S_ISDIR(os.lstat(path).st_mode)
    return before + path + rng.choice([b"", b"", b"", b"/.", b"/.." if can_go_up else b""])


def check_trimmed(rng):
    """Checks that what comes back from a manifest also comes back from the trimmed one."""
    # A link with a second name may lead up and out of the tree, so there's nothing near it.
    os.makedirs("up/" * 10)
    os.chdir("up/" * 10)
    paths = [path[2:] or b"." for path in make_tree(rng)]
    os.chdir("r")
    folders = [path for path in paths if os.path.isdir(path)]
    for _ in range(5):
        starts = [spell(rng, rng.choice(rng.choice([folders, folders, paths]))) for _ in range(rng.randrange(2, 5))]
        options = rng.choice([[], ["-L"]]) + rng.choice([[], ["-d", str(rng.randrange(4))]])
        whole, trimmed = manifest(*options, "--", *starts), manifest("-t", *options, "--", *starts)

        # Only a path that stays whole may lead out of the restore's folder.
        assert all(path in whole for path in trimmed if os.path.normpath(path).startswith(b"..")), starts

        # No two files have the same size.
        files = {detail: path for path, (kind, detail) in whole.items() if kind == b"file"}
        assert sorted(files) == sorted(detail for kind, detail in trimmed.values() if kind == b"file")
        os.mkdir("../copy")
        restore(whole, b"../copy/whole/top/")
        restore(trimmed, b"../copy/trimmed/top/", lambda path: files[trimmed[path][1]])

        # As in `check_tree`, a `same` folder above a start may have had to be a plain one.
        lost = untrue_lines(trimmed, b"../copy/trimmed/top/", places_above(starts))
        lost -= untrue_lines(whole, b"../copy/whole/top/")
        assert not lost, (options, starts, lost)
        shutil.rmtree("../copy")
    os.chdir("../" * 11)


def check_overlapping_starts(file, *arguments):
    os.makedirs(os.path.dirname(b"snap/" + file))
    with open(b"snap/" + file, "wb") as opened:
        opened.write(b"photo")
    lines = manifest("-t", *arguments)
    restore(lines, b"copy/", lambda _: b"snap/" + file)
    check_lines(lines, b"copy/")
    assert os.path.getsize(b"copy/" + file) == 5
    shutil.rmtree("snap")
    shutil.rmtree("copy")


check_overlapping_starts(b"home/data/photo", "-d", "1", "snap/home", "./snap/home/data")
check_overlapping_starts(b"home/data/old/scans/p", "snap/home", "./snap/home/data", "./snap/home/data/old/scans")

trees = [(check_tree, seed) for seed in [*range(300), 2864]] + [(check_trimmed, seed) for seed in range(100)]
for check, seed in trees:
    os.mkdir("tree")
    os.chdir("tree")
    try:
        check(random.Random(seed))
    except Exception:
        print(f"{check.__name__} failed on tree {seed}")
        raise
    os.chdir("..")
    shutil.rmtree("tree")
