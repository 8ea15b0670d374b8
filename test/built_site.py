"""Serves the built site and runs Chromium, for devtools.py."""
import contextlib
import http.server
import os
import pathlib
import signal
import subprocess
import tempfile
import threading

SITE = pathlib.Path(os.environ["SITE"])

# Chromium reads commands from descriptor 3, and writes replies to 4.
WITH_PIPES = ["sh", "-c", 'exec "$@" --remote-debugging-pipe 3<&0 4>&1 >/dev/null', "sh"]


@contextlib.contextmanager
def serve(reader):
    """Serves the site with the script `reader` in front, and gives its address."""
    page = (SITE / "index.html").read_text()
    page = page.replace("<title>", '<script src="/reader.js"></script><title>')
    added = {"/": ("text/html", page), "/reader.js": ("text/javascript", reader)}

    class Handler(http.server.SimpleHTTPRequestHandler):
        def __init__(self, *args):
            super().__init__(*args, directory=SITE)

        def do_GET(self):
            if self.path not in added:
                return super().do_GET()
            content_type, text = added[self.path]
            self.send_response(200)
            self.send_header("content-type", f"{content_type}; charset=utf-8")
            self.end_headers()
            self.wfile.write(text.encode())

        def log_message(self, *_):
            pass

    server = http.server.ThreadingHTTPServer(("127.0.0.1", 0), Handler)
    threading.Thread(target=server.serve_forever, daemon=True).start()
    try:
        yield f"http://127.0.0.1:{server.server_port}/"
    finally:
        server.shutdown()


@contextlib.contextmanager
def chromium(flags):
    """Runs Chromium with a new profile, and with DevTools on its stdin and stdout."""
    with tempfile.TemporaryDirectory(ignore_cleanup_errors=True) as profile:
        command = [os.environ.get("CHROME_PATH", "chromium"), "--headless", "--no-first-run"]
        command += ["--disable-background-networking", f"--user-data-dir={profile}"]
        if os.environ.get("STET_NO_BROWSER_SANDBOX"):
            command.append("--no-sandbox")
        browser = subprocess.Popen(
            [*WITH_PIPES, *command, *flags],
            env={**os.environ, "TMPDIR": profile},
            stdin=subprocess.PIPE,
            stdout=subprocess.PIPE,
            stderr=subprocess.DEVNULL,
            start_new_session=True,
            bufsize=0,
        )
        try:
            yield browser
        finally:
            os.killpg(browser.pid, signal.SIGKILL)
            browser.wait()
