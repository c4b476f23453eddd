#!/usr/bin/env python3
"""Plays both examples in full, and checks that not a byte of their reports or tables has changed."""
import hashlib, os, pathlib, subprocess

project = pathlib.Path(__file__).resolve().parent.parent
for out, folder, expected in [
    ("plain", "example", "68c546d18b43bf782d88e1f915bbbf3c40819ffb7c1f2c13b7d9bdb0fdc8aee2"),
    ("groups", "example/groups", "558a07e2dc667d9746d666cf8d29f38a505e638b12936c962051098c1e318910"),
]:
    inputs = [project / folder / "survey.json", project / folder / "fields.csv"]
    digest = hashlib.sha256(subprocess.check_output([os.environ["PROGRAM"], *inputs, "--out", out]))
    for table in sorted(pathlib.Path(out).iterdir()):
        digest.update(table.read_bytes())
    assert digest.hexdigest() == expected, f"the output of {folder} has changed, to {digest.hexdigest()}"
