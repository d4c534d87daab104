#!/usr/bin/env python3
"""Runs the built server on a story that fills every quota, and has writers race for the last places.

Postgres plans by statistics that may not have seen the story yet, so this tries one such kind too.
slow/stale_statistics.py tries more.
"""
from concurrent.futures import ThreadPoolExecutor

from harness import call, gather_statistics, get, name, run_sql, running_server, sql_name, start_with_other_stories

SCENES, CHOICES, FACTS, REVEALS, MENTIONS = 5_000, 20_000, 2_000, 50_000, 20_000
RACERS = 12


def fill(story_id):
    """Leaves one place in each quota. The scenes form a chain, with choices that loop back along it.

    Each fact is revealed only in the last 25, so every search has to cover nearly the whole story.
    """
    run_sql(f"""
        insert into scene select '{story_id}', {sql_name("n")}, repeat('👻', 10000) from generate_series(0, {SCENES - 2}) n;
        insert into fact select '{story_id}', {sql_name("n")}, repeat('👻', 300) from generate_series(0, {FACTS - 2}) n;
        insert into choice (id, story_id, scene, leads_to, label)
          select n + 1, '{story_id}', {sql_name("n")}, {sql_name("n + 1")}, 'On' from generate_series(0, {SCENES - 3}) n;
        insert into choice (id, story_id, scene, leads_to, label)
          select n + {SCENES - 2}, '{story_id}', {sql_name(f"n % {SCENES - 1}")}, {sql_name(f"n * 7919 % (n % {SCENES - 1} + 1)")}, repeat('👻', 300)
          from generate_series(1, {CHOICES - SCENES + 1}) n;
        insert into reveal
          select '{story_id}', {sql_name(f"{SCENES - 2} - n / {FACTS - 1}")}, {sql_name(f"n % {FACTS - 1}")}
          from generate_series(0, {REVEALS - 2}) n;
        insert into mention (id, story_id, scene, fact, line)
          select n + 1, '{story_id}', {sql_name(4_900)}, {sql_name(f"n % {FACTS - 1}")}, repeat('👻', 300)
          from generate_series(0, {MENTIONS - 2}) n;
        update story set last_choice_id = {CHOICES - 1}, last_mention_id = {MENTIONS - 1} where id = '{story_id}'""")


def race_for_last_place(send):
    with ThreadPoolExecutor(RACERS) as pool:
        replies = list(pool.map(send, range(RACERS)))
    refused = [body["code"] for status, body in replies if status == 409]
    assert refused == ["quota"] * (RACERS - 1) and sum(status < 300 for status, _ in replies) == 1, replies


def check_largest_story(has_statistics):
    story_id = call("POST", "/stories", {"title": "The long corridor"})[1]["id"]
    story, scene = f"/stories/{story_id}", f"/stories/{story_id}/scenes/{name(4_900)}"
    fill(story_id)
    if has_statistics:
        gather_statistics()
    assert call("PUT", f"{story}/opening", {"scene": name(0)})[0] == 204

    race_for_last_place(lambda n: call("PUT", f"{story}/scenes/spare-{n}", {"text": "👻" * 10_000}))
    race_for_last_place(lambda n: call("PUT", f"{story}/facts/spare-{n}", {"description": "Spare"}))
    race_for_last_place(lambda n: call("POST", f"{scene}/choices", {"leads_to": name(n), "label": "Back"}))
    race_for_last_place(lambda n: call("POST", f"{scene}/mentions", {"fact": name(n), "line": "Her again."}))
    race_for_last_place(lambda n: call("PUT", f"{story}/scenes/{name(4_950)}/reveals/{name(n)}"))

    report = get(f"{story}/warnings")
    assert report["total"] == MENTIONS and len(report["items"]) == 50 and len(report["unreachable"]) == 1
    chain = [name(n) for n in range(4_901)]
    assert all(warning["route"] == chain and warning["fixes"] == chain[:-1] for warning in report["items"])
    second = get(f"{story}/warnings?after={report['next']}")
    assert [warning["mention"] for warning in report["items"] + second["items"]] == list(range(1, 101))
    last = get(f"{story}/warnings?after={MENTIONS - 50}")
    assert last["items"][-1]["mention"] == MENTIONS and "next" not in last

    facts = [name(n) for n in range(FACTS - 1)]
    assert get(f"{scene}/knowledge") == {"is_reachable": True, "certain": [], "possible": facts}
    assert get(f"{story}/scenes/{name(SCENES - 2)}/knowledge")["certain"] == facts
    assert len(get(scene)["mentions"]) == MENTIONS
    assert len(get(f"{story}/scenes")["items"]) == len(get(f"{story}/facts")["items"]) == 1_000

    with ThreadPoolExecutor(4) as pool:
        assert all(other == report for other in pool.map(get, [f"{story}/warnings"] * 4))

    # Every mention is now of one fact, and only the last of them rules out each later fix.
    run_sql(f"""
        update mention set fact = '{name(1)}' where story_id = '{story_id}';
        update mention set scene = '{name(2)}' where story_id = '{story_id}' and id = {MENTIONS}""")
    items = [{**warning, "fact": name(1)} for warning in report["items"]]
    assert get(f"{story}/warnings?fact={name(1)}") == {**report, "items": items, "suggested": name(1)}
    assert call("DELETE", f"{story}/mentions/{MENTIONS}")[0] == 204

    assert call("DELETE", scene)[0] == 204 and get(f"{story}/warnings")["total"] == 0
    assert call("DELETE", f"{story}/facts/{name(0)}")[0] == 204
    assert call("DELETE", story)[0] == 204 and call("GET", story)[0] == 404


def check_quotas_of_people():
    stories = [call("POST", "/stories", {"title": "Another"})[1]["id"] for _ in range(999)]
    race_for_last_place(lambda _: call("POST", "/stories", {"title": "The last"}))

    def add_editor(_):
        account = call("POST", "/accounts", {"name": "An editor", "role": "member"})[1]["id"]
        return call("PUT", f"/stories/{stories[0]}/members/{account}", {"role": "editor"})

    assert all(add_editor(n)[0] == 204 for n in range(198))
    race_for_last_place(add_editor)


if __name__ == "__main__":
    with running_server():
        check_largest_story(has_statistics=True)
        start_with_other_stories(5_000, 1)
        check_largest_story(has_statistics=False)
        check_quotas_of_people()
