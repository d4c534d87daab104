#!/usr/bin/env python3
"""Has one account ask the built server for many large reports at once. Each request of another has 2 seconds."""
import functools, time
from concurrent.futures import ThreadPoolExecutor

from harness import add_account, running_server, send, timed
from stories import FIFTY_SECRETS, UNKNOWN, WAY_OUT, corridor, ladder, laps, small_story


def statuses_of(paths, busy):
    """Sends them all at once, while another account keeps working."""
    def ask(path):
        reply = send("GET", path, token=busy)
        reply.read()
        assert reply.status == 200 or (reply.status == 429 and int(reply.headers["retry-after"]) > 0), (path, reply.status)
        return reply.status

    other = add_account()
    story = small_story().save(other)
    meanwhile = functools.partial(timed, most_seconds=2, token=other)
    print(f"Beside {len(paths)} reports:")
    with ThreadPoolExecutor(len(paths)) as pool:
        asked = [pool.submit(ask, path) for path in paths]
        while not all(request.done() for request in asked):
            meanwhile("GET", story)
            meanwhile("PUT", f"{story}/scenes/loft", 204, body={"text": "It is dark."})
            meanwhile("GET", f"{story}/warnings")
            meanwhile("GET", f"{story}/scenes/pond/knowledge")
            time.sleep(0.05)
    return [request.result() for request in asked]


def check_corridors():
    busy = add_account()
    assert 200 in statuses_of([f"{corridor(FIFTY_SECRETS).save(busy)}/warnings"] * 40, busy)
    assert statuses_of([f"{corridor(['ada'] * 50).save(busy)}/warnings"] * 4, busy) == [200] * 4


def check_each_kind():
    """These are the slowest story to search, and the largest to read and to send."""
    busy = add_account()
    slowest, largest = ladder(FIFTY_SECRETS[:4]).save(busy), laps()[0].save(busy)
    kinds = [f"{slowest}/warnings", f"{largest}/warnings", f"{largest}/warnings?fact={UNKNOWN[0]}", f"{largest}/scenes/{WAY_OUT}/knowledge"]
    assert statuses_of(kinds, busy) == [200] * 4
    assert 200 in statuses_of(kinds[-1:] * 40, busy)
    assert 200 in statuses_of(kinds * 150, busy)


if __name__ == "__main__":
    with running_server():
        check_corridors()
        check_each_kind()
