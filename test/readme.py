#!/usr/bin/env python3
"""Runs README.md's commands against the built server, and compares the replies with its comments."""
import os
import re
import shutil
import signal
import subprocess
import sys
from contextlib import suppress
from pathlib import Path

if not all(shutil.which(tool) for tool in ("bash", "curl", "openssl")):
    Path(os.environ["SKIP_FILE"]).write_text("the example needs bash, curl and openssl")
    sys.exit()

readme = (Path(__file__).resolve().parent.parent / "README.md").read_text(encoding="utf-8")
example = readme[readme.index("## Run it") : readme.index("## Routes")]
lines = [line[4:] for line in example.splitlines() if line.startswith("    ")]

# The program is built already, and has been given a free port.
lines.remove("stet build")
commands = "\n".join(lines).replace("tmp/main", '"$PROGRAM"').replace(":8080", f":{os.environ['PORT']}")

shell = subprocess.Popen(["bash", "-euc", commands], stdout=subprocess.PIPE, start_new_session=True)
try:
    replies = shell.communicate(timeout=60)[0].decode().splitlines()
finally:
    with suppress(ProcessLookupError):
        os.killpg(shell.pid, signal.SIGKILL)  # An example that fails leaves its server running.
assert shell.returncode == 0, replies

# A comment that's indented continues the one above it.
shown = re.sub(r"\n +", "", "\n".join(line[2:] for line in lines if line.startswith("# "))).splitlines()
assert shown and len(replies) == len(shown), replies
for reply, comment in zip(replies, shown):
    assert re.fullmatch('[^"]*'.join(map(re.escape, comment.split("…"))), reply), (comment, reply)
