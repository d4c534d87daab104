#!/usr/bin/env python3
"""Has one account ask the built server for many large reports at once. Each request of another has 2 seconds."""
import time
from concurrent.futures import ThreadPoolExecutor

from harness import add_account, running_server, seconds_for, send
from stories import FIFTY_SECRETS, UNKNOWN, WAY_OUT, corridor, ladder, laps, small_story


def statuses_of(paths, busy):
    """Sends them all at once, while another account keeps working."""
    def ask(path):
        reply = send("GET", path, token=busy)
        reply.read()
        assert reply.status == 200 or (reply.status == 429 and int(reply.headers["retry-after"]) > 0), (path, reply.status)
        return reply.status

    other, slowest = add_account(), 0
    story = small_story().save(other)
    with ThreadPoolExecutor(len(paths)) as pool:
        asked = [pool.submit(ask, path) for path in paths]
        while not all(request.done() for request in asked):
            slowest = max(
                slowest,
                seconds_for("GET", story, 200, token=other),
                seconds_for("PUT", f"{story}/scenes/loft", 204, {"text": "It is dark."}, other),
                seconds_for("GET", f"{story}/warnings", 200, token=other),
                seconds_for("GET", f"{story}/scenes/pond/knowledge", 200, token=other))
            time.sleep(0.05)
    print(f"{slowest:.2f} s  for another account, beside {len(paths)} reports")
    assert slowest < 2
    return [request.result() for request in asked]


def check_corridors():
    busy = add_account()
    assert 200 in statuses_of([f"{corridor(FIFTY_SECRETS).save(busy)}/warnings"] * 40, busy)
    assert statuses_of([f"{corridor(['ada'] * 50).save(busy)}/warnings"] * 4, busy) == [200] * 4


def check_each_kind():
    """These are the slowest story to search, and the largest to read and to send."""
    busy = add_account()
    slowest, largest = ladder(FIFTY_SECRETS[:4]).save(busy), laps()[0].save(busy)
    kinds = [f"{slowest}/warnings", f"{largest}/warnings", f"{largest}/warnings?fact={UNKNOWN[0]}", f"{largest}/scenes/{WAY_OUT}/knowledge"]
    assert statuses_of(kinds, busy) == [200] * 4
    assert 200 in statuses_of(kinds[-1:] * 40, busy)
    assert 200 in statuses_of(kinds * 150, busy)


if __name__ == "__main__":
    with running_server():
        check_corridors()
        check_each_kind()
