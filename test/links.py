#!/usr/bin/env python3
"""Makes each output a symbolic link of each kind, and checks that the built program changes nothing."""
import os
import shutil
import subprocess
from itertools import product
from pathlib import Path

FONT = Path(__file__).parent / "../examples/tiny.bdf"
OUTPUTS = ["font.bdf", "combinations.tsv", "missing.tsv", "preview.txt"]


def run(text, out, font="f.bdf"):
    return subprocess.run([os.environ["PROGRAM"], font, text, "--out", out], capture_output=True, text=True)


def snapshot():
    """Every file, link and folder. One that's rewritten or replaced has a new time or inode."""
    found = {}
    for folder, folders, files in os.walk("."):
        for path in (Path(folder, name) for name in folders + files):
            held = os.readlink(path) if path.is_symlink() else path.is_file() and path.read_bytes()
            found[path] = (held, path.lstat().st_ino, path.lstat().st_mtime_ns)
    return found


def make_good_run():
    for folder in ("out", "elsewhere"):
        shutil.rmtree(folder, ignore_errors=True)
        os.mkdir(folder)
    assert run("first.txt", "out").returncode == 0
    for copy in ("out/beside", "elsewhere/outside"):
        shutil.copy(FONT, copy)


def check_refused(name, target, exit_code, text="second.txt", out="out", font="f.bdf"):
    """Returns what the run printed on standard error."""
    print(name, "links to", target, "with --out", out)
    make_good_run()
    Path("out", name).unlink()
    Path("out", name).symlink_to(target)
    before = snapshot()
    ran = run(text, out, font)
    assert (ran.returncode, ran.stdout) == (exit_code, ""), ran
    assert snapshot() == before
    return ran.stderr


def check_every_link():
    inside = ["beside", "nothing", "nothing/below", "beside/below", ".", "../out/beside", *OUTPUTS]
    outside = ["../elsewhere/outside", "../elsewhere/nothing", "../elsewhere", os.devnull]
    targets = inside + outside + [os.path.abspath("out/beside")]
    for name, target, out in product(OUTPUTS, targets, ["out", "out/", "out/.", "linked"]):
        assert name in check_refused(name, target, 3, out=out)


def check_links_to_inputs():
    """The program may not follow a link out of the folder, so it can't tell that one is to an input."""
    for name in OUTPUTS:
        assert "would be overwritten" in check_refused(name, "beside", 2, font="out/beside")
        assert "would be overwritten" in check_refused(name, "beside", 2, text="out/beside")
        assert name in check_refused(name, "../f.bdf", 3)
        assert name in check_refused(name, "../second.txt", 3)


def check_other_links():
    """--out itself may be a link, and may hold links that aren't outputs."""
    make_good_run()
    Path("out/app.bdf").symlink_to("font.bdf")
    assert run("second.txt", "linked").returncode == 0
    assert Path("linked").is_symlink() and "\nCHARS 1\n" in Path("out/app.bdf").read_text()


shutil.copy(FONT, "f.bdf")
Path("first.txt").write_text("fẹ́", "utf-8")
Path("second.txt").write_text("ọ̀", "utf-8")
Path("linked").symlink_to("out")
check_every_link()
check_links_to_inputs()
check_other_links()
