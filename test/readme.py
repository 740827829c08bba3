#!/usr/bin/env python3
"""Runs each example in README.md as it's shown, in a program that has added this package."""
import re
import subprocess
import tempfile
from pathlib import Path

package = Path.cwd()
readme = (package / "README.md").read_text()
basic, tray = re.findall(r"```stet\n(.*?)```", readme, re.DOTALL)


def run(source, name):
    """Checks that `source` is a copy of the file in examples/, and returns what it prints."""
    _heading, code = (package / "examples" / name).read_text().split("\n\n", 1)
    assert source == code.replace("import boundedqueue", "import lab/boundedqueue"), name
    with tempfile.TemporaryDirectory() as folder:
        program = Path(folder)
        (program / "src").mkdir()
        (program / "src/main.stet").write_text(source)
        manifest = program / "package.stet"
        manifest.write_text((package / "package.stet").read_text())

        # This reports that the grant is missing. If it fails for another reason, so does the run.
        subprocess.run(["stet", "add", package, "lab/boundedqueue"], cwd=program)
        manifest.write_text(manifest.read_text() + "  may use tasks\n")
        return subprocess.check_output(["stet", "run", "src/main.stet"], cwd=program, text=True)


shares = [int(line.split()[-1]) for line in run(basic, "basic.stet").splitlines()]
assert len(shares) == 2 and sum(shares) == 500_500, shares

output = run(tray, "tray.stet")
assert output == "slide 1: 500 tiles placed\nslide 2: 1000 tiles placed\n", output
assert all(f"    {line}\n" in readme for line in output.splitlines()), output
