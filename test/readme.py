#!/usr/bin/env python3
"""Runs the example in README.md, and checks that it prints the JSON that's shown there."""

import json
import os
import pathlib
import re
import shutil
import subprocess
import sys

from service import TOKEN, running

if not (shutil.which("curl") and shutil.which("jq")):
    pathlib.Path(os.environ["SKIP_FILE"]).write_text("the example needs curl and jq")
    sys.exit()

readme = (pathlib.Path(__file__).resolve().parent.parent / "README.md").read_text(encoding="utf-8")
example = readme.split("\n## An example\n")[1].split("\n## ")[0]
commands = "".join(re.findall(r"```sh\n(.*?)```", example, re.DOTALL))
shown = [json.loads(block) for block in re.findall(r"```json\n(.*?)```", example, re.DOTALL)]


def values_in(text):
    while text := text.lstrip():
        value, end = json.JSONDecoder().raw_decode(text)
        yield value
        text = text[end:]


with running():
    output = subprocess.check_output(
        ["sh", "-ec", commands.replace(":8080", f":{os.environ['PORT']}")],
        env={**os.environ, "ADMIN_TOKEN": TOKEN},
        text=True,
    )

# Loading the data prints what was added, before the trace and the comparison.
*added, trace, comparison = values_in(output)
assert all(each.get("id") == 1 for each in added), added
assert [trace, comparison] == shown, [trace, comparison]
