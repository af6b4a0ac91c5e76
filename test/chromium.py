"""Opens a page in Chromium. A script that imports this is skipped if that isn't installed."""
import os
import pathlib
import shutil
import subprocess
import sys

if not shutil.which("chromium"):
    pathlib.Path(os.environ["SKIP_FILE"]).write_text("Chromium isn't installed")
    sys.exit()


def open_page(markup, *flags):
    """Saves the page in the working folder, opens it, and returns what Chromium prints."""
    page = pathlib.Path("page.html").resolve()
    page.write_bytes(markup.encode())
    command = ["chromium", "--headless", "--no-sandbox", "--disable-gpu", *flags]
    command += [f"--user-data-dir={page.parent}/profile", page.as_uri()]
    return subprocess.run(command, capture_output=True, check=True, timeout=120).stdout.decode()


def screenshot(markup, side):
    """A PNG of the page in a square window."""
    png = pathlib.Path("page.png").resolve()
    open_page(markup, "--hide-scrollbars", f"--window-size={side},{side}", f"--screenshot={png}")
    return png.read_bytes()


def dom(markup):
    """The page's markup once its scripts have run."""
    return open_page(markup, "--dump-dom")
