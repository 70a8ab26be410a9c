# Launches the built program, $PROGRAM, for the scripts here and in slow/.
import json
import os
import subprocess


def shatter(scene, *options):
    """The finished run, which has to succeed."""
    command = [os.environ["PROGRAM"], "-", *options]
    return subprocess.run(command, input=json.dumps(scene), capture_output=True, text=True, check=True)
