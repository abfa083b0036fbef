#!/usr/bin/env python3
"""Moves, removes and replaces the built program's folder on a real disk, however it was named."""
import os
import shutil
import subprocess
import time
from pathlib import Path

PROGRAM = os.environ["PROGRAM"]


def files(folder):
    """A name that's been made again has another inode or time."""
    return {path: (path.lstat().st_ino, path.lstat().st_ctime_ns) for path in Path(folder).rglob("*")}


def run(folder):
    return [PROGRAM, "-f", folder, "run", "--scale", "unplugged"]


def replace():
    os.rename("y", "old")
    shutil.copytree("old", "y", ignore=shutil.ignore_patterns("socket"))


def leave_link():
    os.rename("y", "old")
    os.symlink("old", "y")


top = Path.cwd()
for name, fate in enumerate([replace, leave_link, lambda: os.rename("y", "old"), lambda: shutil.rmtree("y")]):
    for style, (working_folder, folder) in enumerate([(".", "y"), ("y", "."), (".", "link")]):
        (top / f"{name}-{style}").mkdir()
        os.chdir(top / f"{name}-{style}")
        subprocess.run([PROGRAM, "-f", "y", "init"], check=True, capture_output=True)
        os.symlink("y", "link")
        with open("log", "w") as log:
            recorder = subprocess.Popen(run(folder), cwd=working_folder, stderr=log)
        try:
            deadline = time.monotonic() + 30
            while "waiting for" not in Path("log").read_text():
                assert time.monotonic() < deadline, Path("log").read_text()
                time.sleep(0.05)

            fate()
            before = files("y")
            assert recorder.wait(5) == 1
            assert Path("log").read_text().endswith("moved, removed or replaced\n"), Path("log").read_text()
            assert files("y") == before
        finally:
            recorder.kill()

# The first of those folders still has its recorder's socket, which a refused start leaves alone.
os.chdir(top / "0-0")
os.remove("old/yard.json")
before = files(".")
for folder in ["old", "missing"]:
    answer = subprocess.run(run(folder), text=True, capture_output=True, timeout=30)
    assert (answer.returncode, answer.stderr) == (1, f"yard: there's no yard in {folder}\n"), answer
assert files(".") == before
