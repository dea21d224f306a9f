#!/usr/bin/env python3
# Runs the example in README.md with the built program, and compares what it prints.
import contextlib
import os
import pathlib
import re
import shutil
import signal
import subprocess

from harness import PORT, PROGRAM

project = pathlib.Path(__file__).resolve().parent.parent
blocks = re.findall(r"```\w+\n(.*?)```", (project / "README.md").read_text(), re.DOTALL)
_build, commands, shown = blocks[:3]

shutil.copytree(project / "example", "example")
os.mkdir("out")
os.symlink(PROGRAM, "out/escalator")

command = ["sh", "-ec", commands.replace("8040", str(PORT))]
shell = subprocess.Popen(command, stdout=subprocess.PIPE, text=True, start_new_session=True)
try:
    printed = shell.communicate(timeout=60)[0].splitlines()
finally:
    with contextlib.suppress(ProcessLookupError):
        os.killpg(shell.pid, signal.SIGKILL)

expected = shown.splitlines()
assert shell.returncode == 0
assert printed[:-3] == expected[:-3] and sorted(printed[-3:]) == sorted(expected[-3:]), printed
