#!/usr/bin/env python3
"""Runs the example in README.md, which has to give the reply that's shown there."""
import os
import re
import shutil
import subprocess
import sys

if not shutil.which("openssl"):
    with open(os.environ["SKIP_FILE"], "w") as reason:
        reason.write("the example needs openssl")
    sys.exit()

with open(os.path.join(os.path.dirname(os.path.realpath(__file__)), "..", "README.md")) as file:
    readme = file.read()
commands = "".join(re.findall(r"```bash\n(.*?)```", readme, re.DOTALL))
[shown] = re.findall(r"```text\n(.*?)```", readme, re.DOTALL)

os.mkdir("tmp")
os.symlink(os.path.abspath(os.environ["PROGRAM"]), "tmp/main")
# The other scripts keep the machine busy, so the example's pauses are longer here.
setup = "set -e; trap 'kill $(jobs -p) 2>/dev/null; wait' ERR; sleep() { command sleep $(($1 * 3)); }\n"
script = setup + re.sub(r"\b740[01]\b", os.environ["PORT"], commands) + "wait $!"
printed = subprocess.run(["bash", "-c", script], env={**os.environ, "TMPDIR": os.getcwd()},
                         stdout=subprocess.PIPE, text=True, check=True).stdout


def without_times(text):
    return re.sub(r" \S+Z\b", "", text)


assert without_times(printed).endswith("ok south\nok north\n" * 2 + without_times(shown)), printed
