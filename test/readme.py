#!/usr/bin/env python3
"""Runs README.md's examples in order with the built program, $PROGRAM, and checks what it shows."""
import os
import pathlib
import re
import shutil
import subprocess

PROJECT = pathlib.Path(__file__).resolve().parent.parent


def blocks(language):
    found = re.findall(rf"^```{language}\n(.*?)^```$", (PROJECT / "README.md").read_text(), re.S | re.M)
    assert found, f"README.md has no {language} blocks"
    return found


def run(commands):
    commands = commands.replace("stet build -o tmp/tails", 'cp "$PROGRAM" tmp/tails')
    return subprocess.run(["sh", "-ec", commands], check=True, stdout=subprocess.PIPE, text=True).stdout


shutil.copytree(PROJECT / "example", "example")
os.mkdir("tmp")
printed = [run(commands) for commands in blocks("sh")]
files = [path.read_text() for path in pathlib.Path("example").iterdir() if path.is_file()]
for shown in blocks("text"):
    assert shown in printed + files, f"no example has or prints this:\n{shown}"
