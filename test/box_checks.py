#!/usr/bin/env python3
"""Checks of the largest size, and many at once, on two copies of the built server."""
import collections, os, random
from concurrent.futures import ThreadPoolExecutor
from dig import call, correct, every, load_bags, promptly, record, two_servers

MOST_ENTRIES = 500
CRATED_BAGS = int(os.environ.get("CRATED_BAGS", 1000))  # These all end up in one box.
RACED_BAGS, RACED_CHECKS = 200, 120
PEOPLE = 6


def check(box, labels, complete=False, **how):
    seen = [{"find_id": id, "label": label} for id, label in labels]
    return call("POST", "/box-checks", {"box": box, "complete": complete, "seen": seen}, 201, **how)


def renumber_bags(number, count):
    """Returns the ids of new bags, which are waiting for labels with the next context number."""
    layer = record(number, "A")
    load_bags(layer, number, ["A"], count)
    correct(layer, "renumber", number=number + 1)
    return [match["find"]["id"] for match in every(f"/labels/{number + 1}")]


def check_many_at_once(people):
    """The checks keep seeing labels that other bags have, are waiting for or are about to be issued."""
    ids = renumber_bags(100, RACED_BAGS)

    def send(n):
        dice = random.Random(n)
        labels = [(id, f"101/{RACED_BAGS + n + dice.randint(-30, 10)}") for id in dice.sample(ids, 3)]
        return check(f"C{n % 5}", labels, complete=n % 20 == 0, copy=n, resends=3)

    answers = list(people.map(send, range(RACED_CHECKS)))
    assert len(every("/box-checks")) == RACED_CHECKS

    owners = collections.defaultdict(set)
    for match in every("/labels/101"):
        owners[match["label"]].add(match["find"]["id"])
    for answer in answers:
        assert call("GET", f"/box-checks/{answer['id']}") == answer
        assert all(entry["find_id"] in owners[entry["label"]] for entry in answer["seen"])

    finds = every("/finds")
    waiting = [find for find in finds if find["new_label"]]
    assert all(owners[find["new_label"]] == {find["id"]} for find in waiting)
    work = every("/relabeling")
    for find in work:
        alike = [f for f in finds if (f["box"], f["written_label"]) == (find["box"], find["written_label"])]
        assert find.pop("has_twin") == any(other["layer_id"] != find["layer_id"] for other in alike)
    listed = work + [find for find in every("/missing") if find["new_label"]]
    assert sorted(listed, key=lambda find: find["id"]) == waiting


def check_a_full_crate():
    ids = renumber_bags(200, CRATED_BAGS)
    some = ids[:MOST_ENTRIES]

    def see(what, labels):
        return promptly(what, lambda: check("CRATE", zip(some, labels)))["seen"]

    items = range(1, MOST_ENTRIES + 1)
    seen = see("seeing their new labels", [f"201/{item}" for item in items])
    assert [entry["result"] for entry in seen] == ["confirmed"] * MOST_ENTRIES
    seen = see("seeing one label in doubt", ["999999999/999999999"] * MOST_ENTRIES)
    assert [entry["hold_reason"] for entry in seen] == ["label_in_doubt"] * MOST_ENTRIES
    seen = see("seeing other bags' new labels", [f"201/{MOST_ENTRIES + item}" for item in items])
    assert [entry["new_label"] for entry in seen] == [f"201/{CRATED_BAGS + item}" for item in items]
    assert len(every("/labels/201")) == CRATED_BAGS + 3 * MOST_ENTRIES

    for start in range(0, CRATED_BAGS, MOST_ENTRIES):
        promptly("filling it", lambda: check("CRATE", [(id, "201") for id in ids[start:start + MOST_ENTRIES]]))
    promptly("finding it empty", lambda: check("CRATE", [], complete=True))
    assert check("CRATE", [])["missing"] == ids


with two_servers():
    with ThreadPoolExecutor(PEOPLE) as people:
        check_many_at_once(people)
    check_a_full_crate()
