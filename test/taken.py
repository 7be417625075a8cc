#!/usr/bin/env python3
"""Writes to every kind of name that's taken, on a real disk, and checks that nothing changes."""
import os
import subprocess

example = os.path.abspath(os.path.join(os.path.dirname(__file__), "../example/shipment.json"))

os.makedirs("above/here")
os.chdir("above/here")
os.mkdir("empty", 0o750)
os.mkdir("full")
open("full/old.txt", "w").close()
open("file", "w").close()
os.mkfifo("pipe")
for target in ["empty", "file", "nothing"]:
    os.symlink(target, f"link-to-{target}")
os.symlink("loop", "loop")


def everything():
    paths = [".."]
    for folder, folders, files in os.walk(".."):
        paths += [os.path.join(folder, name) for name in folders + files]
    details = {path: os.lstat(path) for path in paths}
    return {path: (s.st_ino, s.st_mode, s.st_uid, s.st_gid, s.st_ctime_ns) for path, s in details.items()}


names = os.listdir() + [".", "..", "empty/.", "empty/..", "link-to-empty/.", os.path.abspath("empty")]
before = everything()
for name in sorted(names):
    for spelling in [name, f"{name}/"]:
        run = subprocess.run([os.environ["PROGRAM"], "write", example, spelling], capture_output=True, text=True)
        shown = spelling.replace("/./", "/")  # A path is printed without these.
        message = f"papers: can't write {shown}: it already exists, so give the folder a new name\n"
        assert (run.returncode, run.stdout, run.stderr) == (3, "", message), run
        assert everything() == before, spelling
