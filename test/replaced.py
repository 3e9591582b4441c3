#!/usr/bin/env python3
"""Replaces a store while the built program is opening it, and while it's compacting it."""
import os
import shutil
import signal
import time
from pathlib import Path

from program import run, start

ROWS = 200_000


def move_folder():
    os.rename("real", "old")
    os.rename("other", "real")


def repoint_link():
    os.remove("db")
    os.symlink("other", "db")


def move_journal():
    os.rename("other/journal", "db/journal")


def copy_journal():
    shutil.copyfile("other/journal", "db/journal")


def is_opening(process):
    """It has read the journal, and is probably still rebuilding the rows."""
    bytes_read = int(Path(f"/proc/{process.pid}/io").read_text().split()[1])
    return bytes_read >= os.path.getsize("large/journal")


def is_compacting(_):
    """It has written less than half of the new journal."""
    drafts = [path for path in Path("db").iterdir() if path.name != "journal"]
    return any(path.stat().st_size < os.path.getsize("large/journal") / 2 for path in drafts)


def run_and_replace(lines, is_under_way, replace):
    """Returns the exit code and the output, or None if the run ended before it was caught."""
    for folder in ["real", "old", "other"]:
        shutil.rmtree(folder, ignore_errors=True)
    Path("db").unlink(missing_ok=True)
    shutil.copytree("large", "real")
    shutil.copytree("small", "other")
    os.symlink("real", "db")

    with start(lines) as process:
        is_caught = False
        while not is_caught:
            time.sleep(0.001)
            os.kill(process.pid, signal.SIGSTOP)
            state = os.waitid(os.P_PID, process.pid, os.WSTOPPED | os.WEXITED | os.WNOWAIT)
            if state.si_code != os.CLD_STOPPED:
                return None
            try:
                is_caught = is_under_way(process)
                if is_caught:
                    replace()
            finally:
                os.kill(process.pid, signal.SIGCONT)
        output = process.communicate(timeout=60)[0]
    return process.returncode, output


run([f"put w t {key} n={key}" for key in range(ROWS)] + ["commit w"], store="large")
run(["put w t 7 kept=yes", "commit w"], store="small")
QUERY = ["query get t 7"]
COMPACT = ["compact", "put w t 8", "commit w"]

STOPPED = (4, "")
ANSWERED = (0, run(QUERY, store="large"))

for replace in [move_folder, repoint_link, move_journal, copy_journal]:
    for lines, is_under_way, allowed in [
        (QUERY, is_opening, [STOPPED, ANSWERED]),
        (COMPACT, is_compacting, [STOPPED]),
    ]:
        tries = (run_and_replace(lines, is_under_way, replace) for _ in range(20))
        result = next(filter(None, tries))
        case = (replace.__name__, lines, result)
        assert os.listdir("db") == ["journal"], case
        assert Path("db/journal").read_bytes() == Path("small/journal").read_bytes(), case
        assert result in allowed, case
