#!/usr/bin/env python3
"""Fills a survey to its limits in the built server, pools all of it, and does so again after a kill.

It runs in an empty folder, with the program's path in PROGRAM and its address in URL. Each record
answers 10 variables, or as many as the first argument says.
"""
import functools, json, os, random, subprocess, sys, time, urllib.error, urllib.request

SITES, CODES, RECORDS, BATCH, POOLED = 50, 1000, 200_000, 1000, 10
VARIABLES = int(sys.argv[1]) if len(sys.argv) > 1 else POOLED
LABEL = "\N{EAR OF RICE}" * 200  # as many bytes as a label can have
token, slowest = "", {}


def call(what, method, path, body=None, status=200):
    headers = {"content-type": "application/json"}
    if token:
        headers["authorization"] = f"Bearer {token}"
    data = json.dumps(body).encode() if isinstance(body, dict) else body
    request = urllib.request.Request(os.environ["URL"] + path, data, headers, method=method)
    began = time.monotonic()
    try:
        reply = urllib.request.urlopen(request, timeout=120)
    except urllib.error.HTTPError as refusal:
        reply = refusal
    text = reply.read()
    slowest[what] = max(slowest.get(what, 0), time.monotonic() - began)
    assert reply.status == status, (what, reply.status, text[:300])
    return json.loads(text) if text else None


def print_times():
    print("slowest:", ", ".join(f"{what} {seconds:.2f} s" for what, seconds in slowest.items()))


def start():
    log = open("server.log", "a")
    server = subprocess.Popen([os.environ["PROGRAM"]], stdout=subprocess.PIPE, stderr=log)
    assert server.stdout.readline(), "the server didn't start"
    return server


def new_survey():
    global token
    token = call("join", "POST", "/join", {"name": "ann", "password": "a long password"})["token"]
    return "/surveys/" + call("survey", "POST", "/surveys", {"title": "Farms"}, 201)["id"]


@functools.cache
def key(prefix, n):
    """Categories, codes and records have the longest names that are allowed."""
    return f"{prefix}{n:063}"


def variable(v):
    if v % 2:
        return {"kind": "numeric", "label": "Size", "unit": "ha"}
    categories = {key("k", n): "x" * 200 for n in range(CODES)}
    return {"kind": "categorical", "label": "Crop", "categories": categories}


def codes(site, v):
    """Sets come in blocks of 10 and bands in steps of 100. The last site straddles one pair."""
    if v % 2:
        meanings = [{"band": {"from": 100 * n, "below": 100 * n + 100 - site}} for n in range(CODES)]
        straddling = {"band": {"from": 0, "below": 200}}
    else:
        blocks = [[key("k", n // 10 * 10 + k) for k in range(10)] for n in range(CODES)]
        meanings = [{"categories": block} for block in blocks]
        straddling = {"categories": [key("k", 0), key("k", 10)]}
    if site == SITES - 1:
        meanings[0] = straddling
    return {"codes": {key("c", n): {"label": LABEL, "means": m} for n, m in enumerate(meanings)}}


def fill(survey):
    for v in range(VARIABLES):
        call("variable", "PUT", f"{survey}/variables/v{v}", variable(v), 204)
    for site in range(SITES):
        call("site", "PUT", f"{survey}/sites/s{site}", {"label": "A site"}, 204)
        bodies = [json.dumps(codes(site, v), ensure_ascii=False).encode() for v in range(2)]
        for v in range(VARIABLES if site == 0 else POOLED):
            call("codes", "PUT", f"{survey}/sites/s{site}/codes/v{v}", bodies[v % 2], 204)

    # One site has every record, which is the worst case for removing a code. None uses the last.
    rng = random.Random(1)
    variables, used = [f"v{v}" for v in range(VARIABLES)], [key("c", n) for n in range(CODES - 1)]
    for first in range(0, RECORDS, BATCH):
        records = {
            key("r", n): dict(zip(variables, rng.choices(used, k=VARIABLES)))
            for n in range(first, first + BATCH)
        }
        call("records", "POST", f"{survey}/sites/s0/records", {"records": records})
    call("records", "POST", f"{survey}/sites/s1/records", {"records": {"extra": {}}}, 409)


def pool_address(survey, asides=()):
    query = [f"site=s{site}" for site in range(SITES)] + [f"variable=v{v}" for v in range(POOLED)]
    return f"{survey}/pool?" + "&".join(query + [f"aside={aside}" for aside in asides])


def pool(survey):
    report = call("pool", "GET", pool_address(survey))
    assert report["records"] == sum(line["records"] for line in report["table"]) == RECORDS
    assert [len(each["categories"]) for each in report["variables"]] == [99, 999] * (POOLED // 2)
    assert report["costliest"] == [f"s{SITES - 1}"]
    assert report["costs"][0]["gained_without"] == POOLED

    # One set of the first variable has been removed, and the narrowest bands merge nothing.
    merging = [each["merging_codes"] for each in report["variables"]]
    assert merging == [49_999, 49_000] + [50_000, 49_000] * (POOLED // 2 - 1)
    for each in report["variables"]:
        assert [cost["gained_without"] for cost in each["code_costs"]] == [1] + [0] * 499
    return report


def pool_with_asides(survey, before):
    """Sets aside each costliest code and every record, in an address as long as README.md allows."""
    asides = []
    for each in before["variables"]:
        worst = each["code_costs"][0]
        asides += [f"{worst['site']}:{each['variable']}:{worst['code']}", f"s0:{each['variable']}"]
    while len(pool_address(survey, asides)) < 32_000:
        asides.append(f"s0:v0:{key('c', len(asides))}")

    report = call("pool with asides", "GET", pool_address(survey, asides))
    assert [len(each["categories"]) for each in report["variables"]] == [100, 1000] * (POOLED // 2)
    for each in report["variables"]:
        assert each["missing"]["set_aside"] == sum(each["set_aside"]["s0"].values()) == RECORDS
        assert sum(each["counts"]) == 0 and sum(each["counts_at_most"]) == RECORDS
    call("too long an address", "GET", pool_address(survey, asides + asides[-10:]), status=414)


def main():
    server = start()
    try:
        survey = new_survey()
        fill(survey)

        fewer = codes(0, 0)
        del fewer["codes"][key("c", CODES - 1)]
        call("remove a code", "PUT", f"{survey}/sites/s0/codes/v0", fewer, 204)
        call("edit a variable", "PUT", f"{survey}/variables/v0", {**variable(0), "label": "New"}, 204)
        assert len(call("variables", "GET", f"{survey}/variables")["variables"]) == VARIABLES
        assert call("list", "GET", f"{survey}/sites/s0/records")["total"] == RECORDS
        before = pool(survey)
        pool_with_asides(survey, before)

        server.kill()
        server.wait()
        server = start()
        assert pool(survey) == before, "the pooled table changed after a restart"

        server.terminate()
        assert server.wait(30) == 0, "the server didn't stop cleanly"
    finally:
        server.kill()
        print_times()


if __name__ == "__main__":
    main()
