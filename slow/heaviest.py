#!/usr/bin/env python3
"""Checks that the heaviest pools that the limits allow get their tables.

Every count is at its limit, and every text is as long as it can be, in memory or in JSON. The codes
take each shape that makes a different part of the work largest. This takes minutes and several GB.
Start it in an empty folder, with PROGRAM, PORT and URL set.
"""
import os, random, sys, tempfile

sys.path.insert(0, os.path.join(os.path.dirname(__file__), "..", "test"))
from largest import BATCH, CODES, LABEL, POOLED, RECORDS, SITES
from largest import call, key, new_survey, print_times, start

# JSON takes six bytes for each of these characters.
ESCAPED = "\x01" * 200
NAMES = ["".join(chr(14 + int(digit)) for digit in f"{n:064}") for n in range(CODES)]

CATEGORIES = {key("k", n): ESCAPED for n in range(CODES)}
CATEGORICAL = {"kind": "categorical", "label": ESCAPED, "categories": CATEGORIES}
NUMERIC = {"kind": "numeric", "label": ESCAPED, "unit": ESCAPED}


def blocks(site, n):
    """The sites have the same sets, so nearly every record has a line of its own."""
    return {"categories": [key("k", n // 10 * 10 + k) for k in range(10)]}


def chained_sets(site, n):
    """Each site links its neighbors' sets, so its splits list all of its codes again."""
    first = 9 * site
    return {"categories": [key("k", first + k) for k in range(10)]}


def wide_sets(site, n):
    """A few codes are as wide as can be, and each of the others links two categories in a ring."""
    covered = range(CODES - site - n) if n < 8 else [n, (n + site + 1) % CODES]
    return {"categories": [key("k", k) for k in covered]}


def band(low, high):
    return {"band": {"from": f"{10**11 + low}.000001", "below": f"{10**11 + high}.000001"}}


def separate_bands(site, n):
    """Every code is a category of its own, whose label repeats the unit."""
    low = 2 * (n * SITES + site)
    return band(low, low + 1)


def chained_bands(site, n):
    """The one category would fall into a thousand pieces without any one site."""
    low = 2 * (n * SITES + site)
    return band(low, low + 3)


def spanning_bands(site, n):
    """Every band that's set aside below reaches each of the 25,000 categories that are left."""
    if site % 2:
        return band(-1 - n * SITES - site, 2 * CODES * SITES + n * SITES + site)
    return separate_bands(site, n)


def check(variable, meaning, categories, merging):
    survey = new_survey()
    sites = [key("s", site) for site in range(SITES)]
    variables = [key("v", v) for v in range(POOLED)]
    for v in variables:
        call("variable", "PUT", f"{survey}/variables/{v}", variable, 204)
    for at, site in enumerate(sites):
        call("site", "PUT", f"{survey}/sites/{site}", {"label": LABEL}, 204)
        codes = {name: {"label": LABEL, "means": meaning(at, n)} for n, name in enumerate(NAMES)}
        for v in variables:
            call("codes", "PUT", f"{survey}/sites/{site}/codes/{v}", {"codes": codes}, 204)

    rng = random.Random(1)
    for batch in range(RECORDS // BATCH):
        ids = [key("r", batch * BATCH + n) for n in range(BATCH)]
        records = {record: {v: rng.choice(NAMES) for v in variables} for record in ids}
        path = f"{survey}/sites/{sites[batch % SITES]}/records"
        call("records", "POST", path, {"records": records})

    query = [f"site={site}" for site in sites] + [f"variable={v}" for v in variables]
    report = call(meaning.__name__, "GET", f"{survey}/pool?{'&'.join(query)}")
    assert report["records"] == sum(line["records"] for line in report["table"]) == RECORDS
    assert [len(each["categories"]) for each in report["variables"]] == [categories] * POOLED
    assert [each["merging_codes"] for each in report["variables"]] == [merging] * POOLED

    # About half of the codes are used by less than 0.1% of their own site's records.
    for rare in ["0.1", "100"]:
        address = f"{survey}/pool?{'&'.join(query)}&rare={rare}"
        report = call(f"{meaning.__name__} with rare={rare}", "GET", address)
        assert report["records"] == sum(line["records"] for line in report["table"]) == RECORDS
        for each in report["variables"]:
            uses = [count for own in each["set_aside"].values() for count in own.values()]
            assert each["missing"]["set_aside"] == sum(uses)
            if variable is NUMERIC:
                assert uses == []
            elif rare == "100":
                assert (len(uses), sum(uses), len(each["counts"])) == (merging, RECORDS, CODES)
            else:
                assert set(uses) == {0, 1, 2, 3} and len(uses) + each["merging_codes"] == merging

    # With keys this long, an address has room to set aside half of the sites for 7 variables.
    query += [f"aside={site}:{v}" for site in sites[1::2] for v in variables[:7]]
    report = call(f"{meaning.__name__} with asides", "GET", f"{survey}/pool?{'&'.join(query)}")
    assert report["records"] == sum(line["records"] for line in report["table"]) == RECORDS
    for each in report["variables"][:7]:
        assert each["missing"]["set_aside"] == RECORDS // 2
        assert sum(map(len, each["set_aside"].values())) == CODES * SITES // 2
        if meaning is spanning_bands:
            assert len(each["counts"]) == CODES * SITES // 2
            assert each["counts_at_most"] == [count + RECORDS // 2 for count in each["counts"]]


for shape in [
    (CATEGORICAL, blocks, CODES // 10, CODES * SITES),
    (CATEGORICAL, chained_sets, CODES - 9 * SITES, CODES * SITES),
    (CATEGORICAL, wide_sets, 1, CODES * SITES),
    (NUMERIC, separate_bands, CODES * SITES, 0),
    (NUMERIC, chained_bands, 1, CODES * SITES),
    (NUMERIC, spanning_bands, 1, CODES * SITES // 2),
]:
    with tempfile.TemporaryDirectory(dir=".") as data:
        os.environ["DATA"] = data
        server = start()
        try:
            check(*shape)
        finally:
            server.kill()
            server.wait()
print_times()
