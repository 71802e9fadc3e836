#!/usr/bin/env python3
"""Puts 10,000 people and 500 moves through the built server, and checks the head counts, teams and notes."""
import json, os, subprocess, time, urllib.request, uuid

PEOPLE, MOVES, TEAM_SIZE = 10_000, 500, 6
URL = os.environ["URL"]
cookies = {}


class Refused(Exception):
    pass


def call(name, **arguments):
    headers = {"content-type": "application/json", "origin": URL, "idempotency-key": str(uuid.uuid4())}
    request = urllib.request.Request(f"{URL}/_calls/{name}", json.dumps(arguments).encode(), headers | cookies)
    try:
        with urllib.request.urlopen(request, timeout=60) as reply:
            if cookie := reply.headers["set-cookie"]:
                cookies["cookie"] = cookie.split(";")[0]
            return json.load(reply)
    except urllib.error.HTTPError as refusal:
        raise Refused(f"{name}: {refusal.code} {refusal.read().decode()}")


def wait_for_server():
    for _ in range(300):
        try:
            return urllib.request.urlopen(f"{URL}/healthz", timeout=5).close()
        except OSError:
            time.sleep(0.1)
    raise SystemExit("the server didn't start")


def check_head_counts(cards):
    expected = {card["id"]: 1 for card in cards}
    for card in cards[1:]:
        expected[card["boss"]] += card["head_count"]
    assert {card["id"]: card["head_count"] for card in cards} == expected
    assert cards[0]["head_count"] == PEOPLE


def check_stray_cell_is_found(rows):
    lines = ["Name,Manager,Email,", *(f"{row}," for row in rows), "Person 0,,,p0@example.com"]
    try:
        call("employees/add_from_spreadsheet", rows="\n".join(lines))
    except Refused as refusal:
        assert f"column 4 (line {len(lines)})" in str(refusal), refusal
    assert call("chart/show") == []


def check_open_cell_is_found(rows):
    lines = ["Name,Manager,Email", *rows, 'Person 0,,"', 'Other,Person 0,"']
    try:
        call("employees/add_from_spreadsheet", rows="\n".join(lines))
        raise AssertionError("a cell spanned two lines")
    except Refused as refusal:
        assert f"Line {len(lines) - 1}: A quotation mark" in str(refusal), refusal


def check_new_address_takes_all_back():
    assert call("employees/sent_count", id=1) == MOVES
    saved = call("employees/details", id=1)
    wanted = saved | {"profile": saved["profile"] | {"email": "new@example.com"}}
    call("employees/correct", id=1, change={"was": saved, "now": wanted})
    moves = [move["brief"]["move"] for move in call("plan/overview")["moves"]]
    assert len(moves) == MOVES and not any(move.get("sent_at") for move in moves)


def check_namesakes_are_found():
    assert call("employees/namesakes") == []
    added = call("employees/add", boss=1, profile={"name": f"PERSÖN {PEOPLE - 1}"})
    assert [person["id"] for person in call("employees/namesakes")] == [PEOPLE, added]


def check_notes(conversations):
    """These are all the moves that there are."""
    cards = {card["id"]: card for card in call("chart/show")}
    plan = {it["brief"]["move"]["id"]: it["brief"]["move"]["proposal"]["new_boss"] for it in conversations}

    def note(person, mover):
        if person in plan:
            return {"own_move": cards[plan[person]]["name"]}
        while person not in plan:
            person = cards[person]["boss"]
        return None if person == mover else {"goes_with": cards[person]["name"]}

    for it in conversations:
        for member in it["team"]:
            assert member.get("note") == note(member["id"], it["brief"]["move"]["id"]), member


def check_teams_are_told():
    """The planner takes the top person's address, and so delivers every move."""
    saved = call("employees/details", id=1)
    wanted = saved | {"profile": saved["profile"] | {"email": "admin@example.com"}}
    call("employees/correct", id=1, change={"was": saved, "now": wanted})

    # Nearly everyone goes under one person, who is to report to the namesake.
    for other in range(3, 2 + TEAM_SIZE):
        saved = call("employees/details", id=other)
        call("employees/correct", id=other, change={"was": saved, "now": saved | {"boss": {"id": 2}}})
    call("drafts/add", move={"id": 2, "proposal": {"new_boss": PEOPLE + 1, "manager": 1, "tells_team": True}})
    call("sending/send", seen=[move["brief"]["move"] for move in call("plan/overview")["moves"]])
    conversations = call("conversations/mine")
    assert len(conversations) == MOVES + 1
    assert all(len(it["team"]) == it["brief"]["followers"] for it in conversations)
    check_notes(conversations)

    largest = max(conversations, key=lambda it: len(it["team"]))
    move, team = largest["brief"]["move"], [member["id"] for member in largest["team"]]
    assert call("plan/team", id=move["id"]) == largest["team"] and len(team) == PEOPLE - 2
    call("conversations/mark", seen=move, people=[move["id"]])
    call("conversations/mark", seen=move, people=team)
    call("conversations/undo_mark", seen=move, person=team[-1])
    try:
        call("conversations/confirm", seen=move)
        raise AssertionError("the move went public with someone left to tell")
    except Refused as refusal:
        assert "1 person is left" in str(refusal), refusal
    call("excuses/add", seen=move, person=team[-1])
    call("conversations/confirm", seen=move)


def play():
    call("account/sign_in", email="admin@example.com", password="a-password")
    rows = [f"Person {n},Person {(n - 1) // TEAM_SIZE},p{n}@example.com" for n in range(1, PEOPLE)]
    check_stray_cell_is_found(rows)
    check_open_cell_is_found(rows)
    call("employees/add_from_spreadsheet", rows="\n".join(["Name,Manager,Email", *rows, "Person 0,,p0@example.com"]))
    today = call("chart/show")
    check_head_counts(today)

    # Each of these managers goes under an earlier one, so the plan has several waves and no loop.
    new_bosses = {n: n // 2 for n in range(10, 10 + MOVES)}
    for mover, new_boss in new_bosses.items():
        call("drafts/add", move={"id": mover, "proposal": {"new_boss": new_boss, "manager": 1, "tells_team": True}})
    ready = [move["brief"]["move"] for move in call("plan/overview")["moves"] if not move.get("obstacle")]
    assert len(ready) == MOVES
    call("sending/send", seen=ready)

    planned = call("plan/outcome")["cards"]
    check_head_counts(planned)
    assert all(planned[mover - 1]["boss"] == new_boss for mover, new_boss in new_bosses.items())
    assert call("chart/show") == today
    check_new_address_takes_all_back()
    check_namesakes_are_found()
    check_teams_are_told()


settings = {"ADMIN_EMAIL": "admin@example.com", "ADMIN_PASSWORD": "a-password"}
server = subprocess.Popen([os.environ["PROGRAM"]], env=os.environ | settings, stderr=subprocess.DEVNULL)
try:
    wait_for_server()
    play()
finally:
    server.terminate()
    server.wait()
