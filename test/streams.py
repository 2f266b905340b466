#!/usr/bin/env python3
"""Tries where the report and the outputs go, with the files and pipes that a real shell gives."""
import subprocess
from pathlib import Path

Path("f.csv").write_text("dip,dip_direction,friction\n60,135,30\n60,225,30\n50,180,30\n")
Path("w.csv").write_text("name,slope,dip_direction\nRamp,62.5,180\n")


def shell(rest):
    """The wall is over the threshold, so a run that finishes exits with 1."""
    command = f'"$PROGRAM" f.csv w.csv --threshold 0 {rest}'
    return subprocess.run(["sh", "-c", command], capture_output=True, encoding="utf-8", timeout=30)


def test_the_list_never_replaces_the_report():
    done = shell("--wedges out.csv > out.csv")
    message = "wedgecheck: writing out.csv would overwrite the report\n"
    assert (done.returncode, done.stderr) == (2, message), done
    assert Path("out.csv").read_text() == ""


def test_both_may_be_thrown_away():
    done = shell("--wedges /dev/null > /dev/null")
    assert (done.returncode, done.stderr) == (1, ""), done


test_both_may_be_thrown_away()
test_the_list_never_replaces_the_report()
