#!/usr/bin/env python3
"""Runs the built server on stories with nearly too many situations. Each report has 10 seconds."""
from harness import call, get, name, run_sql, running_server
from stories import CORRIDOR, FIRST_CHOICE, KEYS, KNOWN, ROOMS, UNKNOWN, WAY_OUT, Story, laps

NO_WARNINGS = {"total": 0, "items": [], "unreachable": [], "never_open": []}


def check_vault(path, number, key_count):
    assert get(f"{path}/scenes/vault-{number}/knowledge") == {
        "is_reachable": True, "certain": [f"key-{number}"], "possible": sorted(f"key-{n}" for n in range(key_count))}


def check_locks_one_after_another():
    story = Story()
    for chapter in range(1_000):
        story.add_lock(f"hall-{chapter}", chapter)
        if chapter < 999:
            story.link(f"hall-{chapter}", f"hall-{chapter + 1}")
    path = story.save()
    assert get(f"{path}/warnings") == NO_WARNINGS
    check_vault(path, 999, 1_000)


def check_locks_at_once():
    """Eleven locks make 24,587 situations that offer 67,584 choices. The rest fills both limits exactly."""
    story = Story()
    for number in range(11):
        story.add_lock("hall", number)
    for _ in range(15):
        story.link("hall", "hall")
    stairs = ["vault-0"] + [f"stair-{n}" for n in range(25_000 - 24_587)]
    for upper, lower in zip(stairs, stairs[1:]):
        story.link(upper, lower)
    for _ in range(100_000 - 67_584 - 15 * 2_048 - (len(stairs) - 1)):
        spare = story.link("vault-0", "vault-0")
    path = story.save()
    assert get(f"{path}/warnings") == NO_WARNINGS
    for number in range(11):
        check_vault(path, number, 11)

    def check_one_too_many(leads_to):
        status, added = call("POST", f"{path}/scenes/vault-0/choices", {"leads_to": leads_to, "label": "More"})
        assert status == 201
        for report in ["warnings", "warnings?fact=key-0", "scenes/hall/knowledge"]:
            assert get(f"{path}/{report}", 409)["code"] == "too_many_situations"
        assert get(f"{path}/warnings?fact=nobody", 404)["code"] == "no_such_fact"
        assert call("DELETE", f"{path}/choices/{added['id']}")[0] == 204

    check_one_too_many("vault-0")
    assert call("DELETE", f"{path}/choices/{spare}")[0] == call("PUT", f"{path}/scenes/attic", {"text": ""})[0] == 204
    check_one_too_many("attic")


def check_suggestion_at_the_limit():
    """Knowing of Ada opens a hall of eleven locks. With it, the situations offer 100,000 choices, and then one more."""
    story = Story()
    story.link("gate", "pond")
    story.link("gate", "hall", needs=["ada"])
    story.mention("pond", "ada")
    for number in range(11):
        story.add_lock("hall", number)
    for scene in ["hall"] * 15 + ["pond"] * (100_000 - 2 - 67_584 - 15 * 2_048):
        story.link(scene, scene)
    path = story.save()
    report = get(f"{path}/warnings")
    assert get(f"{path}/warnings?fact=ada") == {**report, "suggested": "gate"}
    assert call("POST", f"{path}/scenes/pond/choices", {"leads_to": "pond", "label": "Wait"})[0] == 201
    assert get(f"{path}/warnings?fact=ada") == report


def check_laps():
    story, route, choices = laps()
    path = story.save()
    report = get(f"{path}/warnings")
    assert (report["total"], len(report["items"]), report["unreachable"], report["never_open"]) == (20_000, 50, [], [])
    for warning in report["items"]:
        assert warning["route"] == route and warning["choices"] == choices and warning["fixes"] == CORRIDOR + ROOMS
    run_sql(f"update mention set fact = '{UNKNOWN[0]}' where story_id = '{path.removeprefix('/stories/')}'")
    items = [{**warning, "fact": UNKNOWN[0]} for warning in report["items"]]
    # Knowing this fact shuts the corridor, so a reveal in the last room would cut off the way out, until it shuts nothing.
    assert get(f"{path}/warnings?fact={UNKNOWN[0]}") == {**report, "items": items}
    run_sql(f"delete from condition where story_id = '{path.removeprefix('/stories/')}' and fact = '{UNKNOWN[0]}'")
    items = [{**warning, "affects_choices": False} for warning in items]
    assert get(f"{path}/warnings?fact={UNKNOWN[0]}") == {**report, "items": items, "suggested": ROOMS[-1]}
    knowledge = get(f"{path}/scenes/{WAY_OUT}/knowledge")
    assert knowledge["certain"] == knowledge["possible"] == KNOWN + KEYS
    assert len(get(f"{path}/scenes/{CORRIDOR[1]}")["choices"][0]["unless"]) == 7

    assert call("PUT", f"{path}/choices/{FIRST_CHOICE}/conditions", {"needs": KNOWN[:8]})[0] == 204
    assert call("DELETE", f"{path}/facts/{KNOWN[0]}")[0] == 409 and call("DELETE", f"{path}/facts/{KNOWN[-1]}")[0] == 204
    assert call("DELETE", f"{path}/scenes/{CORRIDOR[1]}")[0] == call("DELETE", path)[0] == 204


def check_crowded_scene():
    """Showing or deleting a scene mustn't read all of the story's conditions again for each of its choices."""
    story = Story()
    story.link("gate", "hall")
    for n in range(19_999):
        story.link("hall", "gate", needs=[name((n + k) % 2_000) for k in range(8)])
    path = story.save()
    assert [len(choice["needs"]) for choice in get(f"{path}/scenes/hall")["choices"]] == [8] * 19_999
    assert len(get(f"{path}/warnings")["never_open"]) == 19_999
    assert call("DELETE", f"{path}/scenes/hall")[0] == 204


def check_shortcuts():
    """The player picks one of five keys, each of which shuts other shortcuts along a two-way corridor."""
    story, corridor = Story(), [f"step-{n}" for n in range(4_993)]
    story.add_five_keys(corridor[0], corridor[-1], "way-out")
    shortcuts = range(0, len(corridor) - 2, 3)
    for n in range(len(corridor) - 1):
        story.link(corridor[n], corridor[n + 1])
        story.link(corridor[n + 1], corridor[n])
        story.link(corridor[n], corridor[n * 7919 % (n + 1)])
        if n in shortcuts:
            story.link(corridor[n], corridor[n + 2], unless=[f"key-{n % 5}"])
    for n in range(1_995):
        story.mention("way-out", f"fact-{n}")
    report = get(f"{story.save()}/warnings")
    fixes = ["gate"] + [scene for n, scene in enumerate(corridor) if n - 1 not in shortcuts]
    assert [warning["fixes"] for warning in report["items"]] == [fixes] * 50


def check_one_duct():
    """The player may crawl past just one step of a corridor, which leads to a hall with ten keys.

    So each step is skipped by a route of its own, and a search mustn't go around the hall again for each.
    """
    story, corridor = Story(), [f"step-{n:04}" for n in range(2_470)]
    story.add_corridor(corridor)
    story.reveals |= {(corridor[n % 512 * 4], f"fact-{n:04}") for n in range(1_988)}
    for number in range(10):
        story.add_lock("hall", number, vault="hall")
    for n in range(50):
        story.link("hall", f"end-{n}")
    for n in range(20_000):
        story.mention(f"end-{n % 50}", "ada")
    path = story.save()
    report = get(f"{path}/warnings")
    assert report["total"] == 20_000 and get(f"{path}/warnings?fact=ada") == {**report, "suggested": "hall"}
    assert [warning["fixes"] for warning in report["items"]] == [[corridor[0], corridor[-1], "hall"]] * 50


if __name__ == "__main__":
    with running_server():
        check_locks_one_after_another()
        check_locks_at_once()
        check_suggestion_at_the_limit()
        check_shortcuts()
        check_one_duct()
        check_laps()
        check_crowded_scene()
