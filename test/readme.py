#!/usr/bin/env python3
# Runs README.md's example in bash, and compares the replies with those in its comments.
import pathlib, re, subprocess
from harness import PORT, serve

readme = (pathlib.Path(__file__).resolve().parent.parent / "README.md").read_text()
example = re.search(r"^    ask\(\).*?\n\n", readme, re.MULTILINE | re.DOTALL)[0]
expected = re.findall(r"^    ask .*# (.*)$", example, re.MULTILINE)
assert expected

with serve(["ash", "birch"]):
    command = ["bash", "-c", example.replace("/9000\n", f"/{PORT}\n")]
    replies = subprocess.check_output(command, text=True, timeout=60).splitlines()
    assert replies == expected, replies
