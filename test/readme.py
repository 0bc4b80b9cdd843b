#!/usr/bin/env -S python3 -B
"""Runs the commands of README.md's examples in a shell, and compares what they print."""
import os
import re
import subprocess

from harness import HOST, PROJECT

PORT = os.environ["PORT"]

# The program is already built, and a busy machine may take more than a second to start it.
PRELUDE = f"""
set -e
trap 'kill $(jobs -p) 2>/dev/null || true' EXIT
export PYTHONDONTWRITEBYTECODE=1
stet() {{ :; }}
sleep() {{
  for _ in $(seq 600); do
    (: < /dev/tcp/{HOST}/{PORT}) 2>/dev/null && return
    command sleep 0.1
  done
  return 1
}}
"""


def indented_lines(text):
    return [line[4:] for line in text.splitlines() if line.startswith("    ")]


os.mkdir("tmp")
os.symlink(os.environ["PROGRAM"], "tmp/main")
os.symlink(PROJECT / "examples", "examples")
sections = (PROJECT / "README.md").read_text().split("\n## ")
examples = [section.split("The client prints:") for section in sections if "client prints:" in section]
assert len(examples) == 2
for before, after in examples:
    commands = re.sub(rf"{HOST}:\d+", f"{HOST}:{PORT}", "\n".join(indented_lines(before)))
    printed = subprocess.check_output(["bash", "-c", PRELUDE + commands], text=True)
    assert printed.splitlines() == [f"listening on {HOST}:{PORT}", *indented_lines(after)], printed
