"""Runs the built program, $PROGRAM, against two of the demo's servers."""
import os
import pathlib
import subprocess
import sys
import threading
from urllib.parse import unquote

DEMO = pathlib.Path(__file__).resolve().parent.parent / "demo"
sys.path.insert(0, str(DEMO))
import server as demo

# Both servers serve this. A script may change it between runs.
calendars = {}

# They answer 403 for these paths, such as /calendars/al@acme.example/events?page=2.
refused = set()


def refusing(handler):
    class Handler(handler):
        def do_GET(self):
            return self.send_error(403) if unquote(self.path) in refused else super().do_GET()

    return Handler


settings = {}
for side, domain in [("HOME", "acme.example"), ("PARTNER", "birch.example")]:
    server = demo.make_server(calendars, 0, f"{side}-token")
    server.RequestHandlerClass = refusing(server.RequestHandlerClass)
    threading.Thread(target=server.serve_forever, daemon=True).start()
    settings[f"{side}_URL"] = f"http://127.0.0.1:{server.server_port}"
    settings[f"{side}_TOKEN"] = f"{side}-token"
    settings[f"{side}_DOMAINS"] = domain


def meet(arguments, **variables):
    command = [os.environ["PROGRAM"], *arguments.split()]
    environment = {**os.environ, **settings, **variables}
    return subprocess.run(command, env=environment, capture_output=True, text=True, timeout=300)
