"""Opens data that an earlier release saved. Each before_*/ folder has some, and its reports."""
import json
import os
import zipfile
from contextlib import contextmanager
from decimal import Decimal
from pathlib import Path

from server import Server

HERE = Path(__file__).parent


def read_saved(folder, name):
    return json.loads((HERE / folder / name).read_text(), parse_float=Decimal)


def check_reports(server, reports):
    """`reports` has the reply that each path has to give."""
    for path, report in reports.items():
        assert server.call("GET", path) == report, path


@contextmanager
def open_old_data(folder, reports):
    """Starts the server on a copy of the folder's data, logs in, and checks these reports.

    A server that the script starts later opens the same copy.
    """
    os.environ["DATA"] = "data"
    os.mkdir("data", 0o700)
    zipfile.ZipFile(HERE / folder / "data.zip").extractall("data")
    with Server() as server:
        server.log_in()
        check_reports(server, reports)
        yield server
