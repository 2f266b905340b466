#!/usr/bin/env python3
"""Tries where the report and the outputs go, with the files and pipes that a real shell gives."""
import itertools
import subprocess
from pathlib import Path

Path("f.csv").write_text("dip,dip_direction,friction\n60,135,30\n60,225,30\n50,180,30\n")
Path("w.csv").write_text("name,slope,dip_direction\nRamp,62.5,180\n")


def shell(rest):
    """The wall is over the threshold, so a run that finishes exits with 1."""
    command = f'"$PROGRAM" f.csv w.csv --threshold 0 {rest}'
    return subprocess.run(["sh", "-c", command], capture_output=True, encoding="utf-8", timeout=30)


REPORT = shell("--plot plot.svg --wedges wedges.csv").stdout
OUTPUTS = {"--plot": Path("plot.svg").read_text(), "--wedges": Path("wedges.csv").read_text()}

# Each name for an output, and the file that it leads to.
FILES = {"a": "a", "./a": "a", str(Path("a").absolute()): "a", "link": "a", "b": "b"}


def make_empty_files():
    for name in ["a", "b", "link"]:
        Path(name).unlink(missing_ok=True)

    Path("a").touch()
    Path("b").touch()
    Path("link").symlink_to("a")


def check_kept_apart(outputs, redirection):
    """Everything arrives whole and by itself, unless two share a file and nothing is written."""
    make_empty_files()
    done = shell(" ".join([*itertools.chain(*outputs.items()), redirection]))
    stdout = redirection.split()[-1] if redirection else "pipe"

    def read(name):
        return done.stdout if name == "pipe" else Path(name).read_text()

    places = [stdout, *(FILES[name] for name in outputs.values())]
    if len(set(places)) < len(places):
        assert done.returncode == 2 and read("a") == read("b") == done.stdout == "", done
        shared = [name for name in outputs.values() if places.count(FILES[name]) > 1]
        assert any(f"writing {name} would overwrite" in done.stderr for name in shared), done
        return

    assert (done.returncode, read(stdout), done.stderr) == (1, REPORT, ""), done
    for option, name in outputs.items():
        assert read(name) == OUTPUTS[option], done


def test_every_way_to_name_and_redirect():
    for names in itertools.product([None, *FILES], repeat=len(OUTPUTS)):
        outputs = {option: name for option, name in zip(OUTPUTS, names) if name}
        for redirection in ["", "> a", ">> a", "1<> b"]:
            check_kept_apart(outputs, redirection)


def test_the_list_never_replaces_the_report():
    done = shell("--wedges out.csv > out.csv")
    message = "wedgecheck: writing out.csv would overwrite the report\n"
    assert (done.returncode, done.stderr) == (2, message), done
    assert Path("out.csv").read_text() == ""


def test_a_hard_link_is_the_same_file():
    make_empty_files()
    Path("hard").hardlink_to("a")
    assert shell("--plot hard > a").returncode == 2 and Path("hard").read_text() == ""


def test_both_may_be_thrown_away():
    done = shell("--wedges /dev/null > /dev/null")
    assert (done.returncode, done.stderr) == (1, ""), done


test_every_way_to_name_and_redirect()
test_both_may_be_thrown_away()
test_the_list_never_replaces_the_report()
test_a_hard_link_is_the_same_file()
