#!/usr/bin/env python3
"""Times the pages that end early, which only means something on an optimized build. Each has 10 seconds.

    stet build && PROGRAM=tmp/main PORT=8123 URL=http://127.0.0.1:8123 DATA=$(mktemp -d) kit/bin/with-database slow/ladder.py
"""
import pathlib, sys

sys.path.append(str(pathlib.Path(__file__).parent.parent / "test"))
from corridor import check_ladder
from harness import running_server

with running_server():
    check_ladder(most_seconds=10)
