#!/usr/bin/env python3
"""Tries where the report and the outputs go, with the files and pipes that a real shell gives."""
import contextlib
import itertools
import os
import re
import subprocess
from pathlib import Path

Path("f.csv").write_text("dip,dip_direction,friction\n60,135,30\n60,225,30\n50,180,30\n")
Path("w.csv").write_text("name,slope,dip_direction\nRamp,62.5,180\n")


def shell(rest):
    """The wall is over the threshold, so a run that finishes exits with 1."""
    command = f'"$PROGRAM" f.csv w.csv --threshold 0 {rest}'
    return subprocess.run(["sh", "-c", command], capture_output=True, encoding="utf-8", timeout=30)


REPORT = shell("--plot plot.svg --wedges wedges.csv").stdout
OUTPUTS = {"--plot": Path("plot.svg").read_text(), "--wedges": Path("wedges.csv").read_text()}

# Each name for an output, and the file that it leads to.
FILES = {"a": "a", "./a": "a", str(Path("a").absolute()): "a", "link": "a", "b": "b"}
STDOUT = ["/dev/stdout", "/dev/fd/1"]
ALIASES = ["/proc/self/fd/1"] if Path("/proc/self/fd/1").exists() else []


def make_empty_files():
    for name in ["a", "b", "link"]:
        Path(name).unlink(missing_ok=True)

    Path("a").touch()
    Path("b").touch()
    Path("link").symlink_to("a")


def check_kept_apart(outputs, to_stdout, to_stderr):
    """Everything arrives whole and by itself, unless two share a place and nothing is written."""
    make_empty_files()
    done = shell(" ".join([*itertools.chain(*outputs.items()), to_stdout, to_stderr]))
    held = {"a": Path("a").read_text(), "b": Path("b").read_text()}
    held |= {"out pipe": done.stdout, "error pipe": done.stderr}
    stdout = to_stdout[-1:] or "out pipe"
    stderr = to_stderr[-1:] or "error pipe"

    moves_report = STDOUT if to_stdout else STDOUT + ALIASES
    report = stderr if any(name in moves_report for name in outputs.values()) else stdout
    wanted = [(report, REPORT)]
    wanted += [(FILES.get(name, stdout), OUTPUTS[option]) for option, name in outputs.items()]
    places = [place for place, _ in wanted]
    if len(set(places)) == len(places):
        assert done.returncode == 1 and held == dict.fromkeys(held, "") | dict(wanted), done
        return

    message = held.pop(stderr)
    assert done.returncode == 2 and not any(held.values()) and message.count("\n") == 1, done
    shared = [name for name in outputs.values() if places.count(FILES.get(name, stdout)) > 1]
    assert any(f"writing {name} would overwrite" in message for name in shared), done


def test_every_way_to_name_and_redirect():
    for names in itertools.product([None, *FILES, *STDOUT, *ALIASES], repeat=len(OUTPUTS)):
        outputs = {option: name for option, name in zip(OUTPUTS, names) if name}
        for streams in itertools.product(["", "> a", ">> a", "1<> b"], ["", "2> b"]):
            check_kept_apart(outputs, *streams)


def test_a_report_that_is_lost_on_standard_error_is_noticed():
    if Path("/dev/full").exists():
        assert shell("--wedges /dev/stdout 2> /dev/full").returncode == 3


def test_the_list_never_replaces_the_report():
    done = shell("--wedges out.csv > out.csv")
    message = "wedgecheck: writing out.csv would overwrite the report\n"
    assert (done.returncode, done.stderr) == (2, message), done
    assert Path("out.csv").read_text() == ""


def test_a_hard_link_is_the_same_file():
    make_empty_files()
    Path("hard").hardlink_to("a")
    assert shell("--plot hard > a").returncode == 2 and Path("hard").read_text() == ""


def test_both_may_be_thrown_away():
    done = shell("--wedges /dev/null > /dev/null")
    assert (done.returncode, done.stderr) == (1, ""), done


@contextlib.contextmanager
def opened(kind):
    """A stream that's read, one whose reader has gone, or one on a full disk."""
    if kind == "read":
        yield subprocess.PIPE
        return

    if kind == "gone":
        reader, descriptor = os.pipe()
        os.close(reader)
    else:
        descriptor = os.open("/dev/full", os.O_WRONLY)

    yield descriptor
    os.close(descriptor)


def check_saved_or_named(outputs, stdout, stderr, passed):
    """Whatever can be written is, each loss is named, and the exit code says if there was one."""
    for name in ["old--plot", "old--wedges"]:
        Path(name).write_text("the last run's")

    command = [os.environ["PROGRAM"], "f.csv", "w.csv", "--threshold", "0"]
    command += itertools.chain(*outputs.items())
    with opened(stdout) as out, opened(stderr) as error:
        streams = {"stdout": out, "stderr": error, "pass_fds": passed}
        done = subprocess.run(command, **streams, encoding="utf-8", timeout=30)

    lost = []
    for option, name in outputs.items():
        if name == f"old{option}":
            assert Path(name).read_text() == OUTPUTS[option], done
        elif name == "/dev/stdout" and stdout == "read":
            assert done.stdout == OUTPUTS[option], done
        else:
            lost.append("standard output" if name == "/dev/stdout" else name)

    is_moved = "/dev/stdout" in outputs.values()
    if not is_moved and stdout == "read":
        assert done.stdout == REPORT, done

    is_report_lost = stderr != "read" if is_moved else stdout == "full"
    if stderr == "read":
        assert done.stderr.startswith(REPORT) == is_moved, done
        # For a link that it can't follow, the runtime adds its own line and a note in brackets.
        messages = re.findall(r"^wedgecheck: (.+?)(?: \(.*\))?: (.*)", done.stderr, re.MULTILINE)
        assert [name for name, _ in messages] == ["standard output"] * is_report_lost + lost, done
        assert sum(words.endswith("wasn't saved") for _, words in messages) == len(lost), done

    exit_code = 3 if lost or is_report_lost else 141 if stdout == "gone" else 1
    assert done.returncode == exit_code, done


def test_every_mix_of_failures():
    kinds = ["read", "gone"] + ["full"] * Path("/dev/full").exists()
    Path("folder").mkdir()
    Path("loop").symlink_to("loop")  # It can't even be looked at, as in a folder that's locked.
    with opened("gone") as pipe:
        names = [None, "old{}", "missing/{}", "folder", "loop", "/dev/stdout", f"/dev/fd/{pipe}"]
        for both in itertools.product(names, repeat=len(OUTPUTS)):
            outputs = {option: name.format(option) for option, name in zip(OUTPUTS, both) if name}
            if len(set(outputs.values())) == len(outputs):
                for streams in itertools.product(kinds, repeat=2):
                    check_saved_or_named(outputs, *streams, [pipe])


test_every_way_to_name_and_redirect()
test_every_mix_of_failures()
test_both_may_be_thrown_away()
test_the_list_never_replaces_the_report()
test_a_hard_link_is_the_same_file()
test_a_report_that_is_lost_on_standard_error_is_noticed()
