#!/usr/bin/env python3
"""Runs the stories with the most conditions when Postgres's statistics haven't seen them. It takes two minutes.

    stet build && PROGRAM=tmp/main PORT=8123 URL=http://127.0.0.1:8123 DATA=$(mktemp -d) kit/bin/with-database slow/stale_locks.py

It empties the database's tables, so leave DATABASE_URL unset.
"""
import pathlib, sys

sys.path.append(str(pathlib.Path(__file__).parent.parent / "test"))
from harness import running_server, start_with_other_stories
from locks import check_crowded_scene, check_laps

with running_server():
    for count, size in [(1, 500), (12, 500), (500, 20), (5_000, 1)]:
        print(f"With the statistics of {count} other stories of {size} scenes:")
        start_with_other_stories(count, size)
        check_laps()
        check_crowded_scene()
