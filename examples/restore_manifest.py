"""Restores a tree from its manifest, by the steps in README.md. test/restore.py tests this."""
import os
import shutil
import subprocess

LINK_KINDS = [b"link", b"broken", b"cycle"]


def read_manifest(output):
    """Returns each path's kind and detail, from the bytes that `treewalk -m -0` printed."""
    fields = output.split(b"\0")[:-1]
    return dict(zip(fields[1::3], zip(fields[0::3], fields[2::3])))


def under(top, path):
    return os.path.normpath(top + path)


def restore(lines, top, source=lambda path: path):
    """Restores what `read_manifest` returned below `top`, a new folder's path that ends in a slash.

    `source` gives the path at which a `file` line's bytes are kept. All paths are bytes.
    """

    def paths_of(*kinds):
        return [path for path in lines if lines[path][0] in kinds]

    def make_folder(to):
        if os.path.lexists(to):
            return
        make_folder(os.path.dirname(to))
        # Once it's taken from `aliases`, a DETAIL that has to wait for it makes it a plain folder.
        if detail := aliases.pop(to, None):
            make_folder(detail)
        if os.path.lexists(to):
            return
        if detail:
            subprocess.run(["ln", "-sr", detail, to], check=True)
        else:
            os.mkdir(to)

    # Step 1: the folders, and the links to them.
    os.makedirs(top)
    folders = [under(top, path) for path in paths_of(b"folder")]
    same = {path: lines[path][1] for path in paths_of(b"same")}
    aliases = {under(top, path): under(top, detail) for path, detail in same.items() if lines[detail][0] == b"folder"}
    for to in folders:
        aliases.pop(to, None)
    others = paths_of(b"file", b"special") + paths_of(*LINK_KINDS) + list(same)
    for to in [*aliases, *folders] + [os.path.dirname(under(top, path)) for path in others]:
        make_folder(to)

    # Steps 2 to 4, in the order of `others`.
    made = set()
    for path in others:
        (kind, detail), to = lines[path], under(top, path)
        if os.path.lexists(to):
            continue
        made.add(path)
        if kind == b"file":
            shutil.copyfile(source(path), to)
        elif kind == b"special":
            os.mkfifo(to)
        elif kind in LINK_KINDS:
            os.symlink(detail, to)
        elif lines[detail][0] == b"link" and detail not in made:
            os.symlink(lines[detail][1], to)
        else:
            subprocess.run(["ln", "-P", under(top, detail), to], check=True)
