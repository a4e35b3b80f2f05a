"""Runs the built program, $PROGRAM, against two of the demo's servers."""
import os
import pathlib
import subprocess
import sys
import threading

DEMO = pathlib.Path(__file__).resolve().parent.parent / "demo"
sys.path.insert(0, str(DEMO))
from server import make_server

# Both servers serve this. A script may change it between runs.
calendars = {}

settings = {}
for side, domain in [("HOME", "acme.example"), ("PARTNER", "birch.example")]:
    server = make_server(calendars, 0, f"{side}-token")
    threading.Thread(target=server.serve_forever, daemon=True).start()
    settings[f"{side}_URL"] = f"http://127.0.0.1:{server.server_port}"
    settings[f"{side}_TOKEN"] = f"{side}-token"
    settings[f"{side}_DOMAINS"] = domain


def meet(arguments, **variables):
    command = [os.environ["PROGRAM"], *arguments.split()]
    environment = {**os.environ, **settings, **variables}
    return subprocess.run(command, env=environment, capture_output=True, text=True, timeout=300)
