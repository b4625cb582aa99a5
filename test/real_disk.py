#!/usr/bin/env python3
"""Tries the built program, $PROGRAM, on what only a real disk shows. It runs in an empty folder."""
import os
import subprocess


def walk(*arguments):
    done = subprocess.run([os.environ["PROGRAM"], "-0", *arguments], capture_output=True, timeout=100)
    return done.returncode, done.stdout.split(b"\0")[:-1], done.stderr.decode().splitlines()


def touch(path):
    os.close(os.open(path, os.O_CREAT))


def test_links():
    os.makedirs("links/a")
    touch("links/a/file")
    os.link("links/a/file", "links/hard")
    os.mkfifo("links/pipe")
    for name, target in [("a/up", ".."), ("bad", "gone"), ("null", "/dev/null"), ("self", "self")]:
        os.symlink(target, f"links/{name}")
    assert walk("-L", "links") == (
        0,
        [b"links", b"links/a", b"links/hard", b"links/null", b"links/pipe"],
        ["loop: links/a/up -> links", "broken link: links/bad -> gone", "link cycle: links/self -> self"],
    )


def test_link_as_a_start_inside_another():
    for path in ["home/note", "disk/photo"]:
        os.mkdir(os.path.dirname(path))
        touch(path)
    os.symlink("../disk", "home/data")
    assert walk("home", "home/data") == (0, [b"home", b"home/data", b"home/data/photo", b"home/note"], [])


def test_names_that_are_not_utf8():
    # As bytes 0x80 sorts before é, though its escape in a Text sorts after.
    os.makedirs(b"\xff/\x80")
    touch(b"\xff/\x80/\xfe")
    os.symlink(b"\x80", b"\xff/\xc3\xa9")
    assert walk("-L", b"\xff") == (0, [b"\xff", b"\xff/\x80", b"\xff/\x80/\xfe"], [])


def test_long_chain_of_links():
    for i in range(3000):
        os.makedirs(f"chain/{i}")
        os.symlink(f"../{(i + 1) % 3000}", f"chain/{i}/n")
    paths = [b"chain/0" + b"/n" * i for i in range(3000)]
    assert walk("-L", "chain/0") == (0, paths, [f"loop: chain/0{'/n' * 3000} -> chain/0"])


def test_tree_deeper_than_a_path_can_be():
    top, name = os.getcwd(), "x" * 100
    for folder in ["deep"] + [name] * 100:
        os.mkdir(folder)
        os.chdir(folder)
    os.symlink("..", "up")
    os.chdir(top)
    paths = [b"deep" + f"/{name}".encode() * i for i in range(101)]
    link = paths[-1] + b"/up"
    assert walk("deep") == (0, paths + [link], [])

    # The system can't follow a link by so long a path, and the run has to say so.
    complaint = f"can't read: {link.decode()}: the path or the operation is invalid"
    assert walk("-L", "deep") == (1, paths, [complaint])
    subprocess.run(["rm", "-r", "deep"], check=True)


def test_chain_of_links_with_no_usable_real_path():
    # The working folder is too deep to be named from the top, so folders are opened through links.
    top = os.getcwd()
    for folder in ["far"] + ["x" * 100] * 45:
        os.mkdir(folder)
        os.chdir(folder)
    for i in range(60):
        os.mkdir(f"{i}")
    for i in range(59):
        os.symlink(f"../{i + 1}", f"{i}/n")
    result = walk("-L", "0")
    os.chdir(top)
    subprocess.run(["rm", "-r", "far"], check=True)
    complaint = f"can't read: 0{'/n' * 41}: the path or the operation is invalid"
    assert result == (1, [b"0" + b"/n" * i for i in range(41)], [complaint]), result


def test_second_names_beyond_the_systems_limits():
    # 50 links lead to a tree that's 10,000 bytes deep, with a file and its other name at each level.
    top, name = os.getcwd(), "x" * 100
    for i in range(51):
        os.makedirs(f"twice/{i}")
        os.symlink(f"../{i + 1}", f"twice/{i}/n")
    os.chdir("twice/50")
    os.remove("n")
    for _ in range(100):
        touch("a")
        os.link("a", "b")
        os.mkdir(name)
        os.chdir(name)
    os.chdir(top)
    for arguments, deep in [(["twice/50"], "twice/50"), (["-L", "twice/0"], "twice/0" + "/n" * 50)]:
        files = [f"{deep}{f'/{name}' * i}/a".encode() for i in range(100)]
        code, paths, report = walk(*arguments)
        assert (code, [path for path in paths if path[-1] in b"ab"], report) == (0, files, [])
        code, fields, report = walk("-m", *arguments)
        assert (code, fields.count(b"same"), report) == (0, 100, [])
    subprocess.run(["rm", "-r", "twice"], check=True)


def test_same_inode_on_other_disks():
    # On Linux each of these is usually inode 1 of its own disk. Their contents aren't read.
    os.mkdir("disks")
    names = [name for name in ["dev", "proc", "sys"] if os.path.ismount(f"/{name}")]
    for name in names:
        os.symlink(f"/{name}", f"disks/{name}")
    assert walk("-L", "-d", "1", "disks") == (0, [b"disks"] + [f"disks/{name}".encode() for name in names], [])


def test_output_to_a_full_disk():
    os.mkdir("full")
    os.symlink("gone", "full/bad")
    command = [os.environ["PROGRAM"], "-L", "full"]
    with open("/dev/full", "wb") as full:
        done = subprocess.run(command, stdout=full, stderr=subprocess.PIPE, timeout=100)
        complaint = b'treewalk: the list is incomplete: "standard output": the disk is full\n'
        assert (done.returncode, done.stderr) == (3, complaint)

        done = subprocess.run(command, stdout=subprocess.PIPE, stderr=full, timeout=100)
        assert (done.returncode, done.stdout) == (3, b"full\n")


for test_name, test in list(globals().items()):
    if test_name.startswith("test_"):
        test()
