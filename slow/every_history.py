#!/usr/bin/env python3
"""Deletes a large story after each of test/deletes.py's histories. It takes three minutes.

    stet build && PROGRAM=tmp/main PORT=8123 URL=http://127.0.0.1:8123 DATA=$(mktemp -d) kit/bin/with-database slow/every_history.py

It empties the database's tables, so leave DATABASE_URL unset.
"""
import pathlib, sys

sys.path.append(str(pathlib.Path(__file__).parent.parent / "test"))
from deletes import HISTORIES, check_history
from harness import running_server

with running_server():
    for history in HISTORIES:
        check_history(*history)
