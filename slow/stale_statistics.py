#!/usr/bin/env python3
"""Runs the largest stories when Postgres's statistics haven't seen them. It takes three minutes.

    stet build && PROGRAM=tmp/main PORT=8123 URL=http://127.0.0.1:8123 DATA=$(mktemp -d) kit/bin/with-database slow/stale_statistics.py

It empties the database's tables, so leave DATABASE_URL unset.
"""
import pathlib, sys

sys.path.append(str(pathlib.Path(__file__).parent.parent / "test"))
from harness import running_server, start_with_other_stories
from largest import check_largest_story
from locks import check_crowded_scene, check_laps

with running_server():
    for count, size in [(1, 500), (12, 500), (500, 20), (5_000, 1)]:
        print(f"With the statistics of {count} other stories of {size} scenes:")
        start_with_other_stories(count, size)
        check_largest_story(has_statistics=False)
        check_laps()
        check_crowded_scene()
