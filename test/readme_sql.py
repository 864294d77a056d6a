"""Runs README.md's SQL and index on a database, and checks each request's rows and cost.

Its argument is "sqlite" or "postgres". It's run by sql_on_sqlite.sh and sql_on_postgres.sh.
"""
import json
import os
import random
import re
import sqlite3
import subprocess
import sys
from bisect import bisect_left, bisect_right
from collections import namedtuple
from pathlib import Path

README = (Path(__file__).resolve().parents[1] / "README.md").read_text()


def sql_block(name):
    """Returns the block in README.md that opens with "```sql name=NAME"."""
    found = re.search(rf"^```sql name={name}\n(.*?)^```", README, re.M | re.S)
    if not found:
        raise SystemExit(f"README.md has no SQL named {name}")
    return found[1]


INDEX = sql_block("postgres_index")
UNION_INDEX = sql_block("sqlite_index")
UNION = sql_block("sqlite_query")
SHOP_INDEX = sql_block("shop_index")
SHOP_QUERY = sql_block("shop_query")
ORDER_COUNT = 200_000
LIMIT = 21

# `key` has the parts of the bound's key, or nothing if the request is unbounded.
Request = namedtuple("Request", "direction bound key")


def table_query(request):
    """Returns the statement that README.md's table gives for a request."""
    row = rf"^\| {request.direction}, {request.bound} \| `(.*)` \| `(.*)` \|$"
    where, order = re.search(row, README, re.M).groups()
    return f"SELECT * FROM orders WHERE {where} ORDER BY {order} LIMIT ${len(request.key) + 1}"


def union_query(request):
    """Returns README.md's statement for SQLite, changed for a request as it says to."""
    query = UNION
    if request.bound == "including":
        query = UNION.replace("id > ", "id >= ")
    if request.bound == "unbounded":
        query = "SELECT * FROM orders " + UNION.splitlines()[-1].replace("$3", "$1")
    if request.direction == "backward":
        opposites = {"<": ">", ">": "<", "ASC": "DESC", "DESC": "ASC"}
        query = re.sub("|".join(opposites), lambda found: opposites[found[0]], query)
    return query


def setup(cents, index):
    return f"""
        DROP TABLE IF EXISTS orders;
        CREATE TABLE orders (
          id bigint PRIMARY KEY, shop bigint NOT NULL, cents bigint NOT NULL, is_paid boolean
        );
        WITH RECURSIVE ids (id) AS (
          SELECT CAST(1 AS bigint) UNION ALL SELECT id + 1 FROM ids WHERE id < {ORDER_COUNT}
        ) INSERT INTO orders SELECT id, id % 3, {cents}, true FROM ids;
        {index}
        ANALYZE orders;
    """


def ask_sqlite(setup_sql, query, requests):
    """Yields each request's ids, and roughly how many steps SQLite takes for it."""
    database = sqlite3.connect(":memory:")
    database.executescript(setup_sql)
    for request in requests:
        arguments = {str(n): value for n, value in enumerate([*request.key, LIMIT], 1)}
        steps = []
        database.set_progress_handler(lambda: steps.append(500), 500)
        ids = [row[0] for row in database.execute(query(request), arguments)]
        yield ids, sum(steps)


def ask_postgres(setup_sql, query, requests):
    """Yields each request's ids, and the most rows that a fresh plan or a cached one reads."""
    script = setup_sql
    for request in requests:
        execute = f"EXECUTE request({', '.join(map(str, [*request.key, LIMIT]))});"
        script += f"SELECT 'request:'; DEALLOCATE ALL; PREPARE request AS {query(request)};"
        script += execute
        for mode in "force_custom_plan", "force_generic_plan":
            script += f"SELECT 'plan:'; SET plan_cache_mode = {mode};"
            script += f"EXPLAIN (ANALYZE, TIMING OFF, FORMAT JSON) {execute}\n"

    psql = ["psql", "-XqAt", "-v", "ON_ERROR_STOP=1", os.environ["DATABASE_URL"]]
    for answer in subprocess.check_output(psql, input=script, text=True).split("request:\n")[1:]:
        rows, *plans = answer.split("plan:\n")
        ids = [int(row.split("|")[0]) for row in rows.splitlines()]
        yield ids, max(rows_read(json.loads(plan)[0]["Plan"]) for plan in plans)


def rows_read(plan):
    counts = "Actual Rows", "Rows Removed by Filter", "Rows Removed by Index Recheck"
    if "Relation Name" in plan:
        return plan["Actual Loops"] * sum(plan.get(count, 0) for count in counts)
    return sum(rows_read(child) for child in plan.get("Plans", []))


def known_cases():
    """Yields how a table's cents are worked out, and the ids that some requests should get."""
    ids = sorted(range(1, ORDER_COUNT + 1), key=lambda id: (-(id * 7919 % 100_000), id))

    def run(first, last):
        start, end = ids.index(first), ids.index(last)
        return ids[start : end + 1] if start < end else ids[end : start + 1][::-1]

    yield "id * 7919 % 100000", {
        Request("forward", "excluding", (50_000, 150_000)): run(32_321, 55_531),
        Request("forward", "including", (50_000, 150_000)): run(150_000, 173_210),
        Request("backward", "excluding", (49_999, 32_321)): run(150_000, 126_790),
        Request("backward", "including", (49_999, 32_321)): run(32_321, 9_111),
    }
    yield "id * 7919 % 5", {
        Request("forward", "excluding", (2, 99_998)): [*range(100_003, 100_104, 5)],
        Request("backward", "excluding", (2, 100_003)): [*range(99_998, 99_897, -5)],
        Request("forward", "excluding", (2, 199_993)): [199_998, *range(4, 100, 5)],
    }


# Requests by README.md's key with an ascending shop first, and the ids that they should get.
SHOP_CENTS = "id * 7919 % 5"
SHOP_CASES = {
    Request("forward", "excluding", (1, 2, 100_003)): [*range(100_018, 100_319, 15)],
    Request("forward", "excluding", (1, 0, 199_975)): [199_990, *range(11, 297, 15)],
}

# Ways to price the orders. A plan may suit one and not another, so some of these mislead the planner.
PRICINGS = [
    "id * 7919 % 100000",  # Hardly any ties.
    "id * 7919 % 5",  # Long ties, spread through the ids.
    "7",  # Nothing but ties.
    "id / 2000 * 7919 % 101 - 50",  # Ties in runs of ids, with some refunds.
    "CASE WHEN id > 198000 THEN 500 ELSE id * 7919 % 100000 END",  # A sale among the newest.
    "CASE WHEN id % 20011 = 0 THEN id - 100000 ELSE id * 7919 % 3 END",  # A few beyond long ties.
]


def place(key):
    cents, id = key
    return -cents, id


def right_ids(keys, request):
    """Answers a request from a list of keys that's in the listing's order."""
    is_forward = request.direction == "forward"
    if request.bound == "unbounded":
        gap = 0 if is_forward else len(keys)
    elif is_forward == (request.bound == "including"):
        gap = bisect_left(keys, place(request.key), key=place)
    else:
        gap = bisect_right(keys, place(request.key), key=place)
    ahead = keys[gap : gap + LIMIT] if is_forward else keys[max(gap - LIMIT, 0) : gap][::-1]
    return [id for _, id in ahead]


def drawn_cases():
    """Like known_cases, with every kind of request from all over each table."""
    rng = random.Random(1)
    for cents in PRICINGS:
        database = sqlite3.connect(":memory:")
        database.executescript(setup(cents, index=""))
        by_id = database.execute("SELECT cents, id FROM orders ORDER BY id").fetchall()
        keys = sorted(by_id, key=place)

        bounds = rng.sample(keys, 8)
        for depth in 0, 15, 150, 1500:
            bounds += [keys[depth], keys[-1 - depth], by_id[depth], by_id[-1 - depth]]

        # A bound needn't be a row's key.
        bounds += [(rng.choice(keys)[0], id) for id in (0, ORDER_COUNT // 2, ORDER_COUNT + 1)]
        bounds += [(-(2**63), 2**63 - 1), (2**63 - 1, -(2**63))]

        requests = []
        for direction in "forward", "backward":
            requests.append(Request(direction, "unbounded", ()))
            for bound in "including", "excluding":
                requests += [Request(direction, bound, key) for key in bounds]
        yield cents, {request: right_ids(keys, request) for request in requests}


def check_sqlite(cents, cases):
    for index, query in (INDEX, table_query), (UNION_INDEX, union_query):
        answers = ask_sqlite(setup(cents, index), query, cases)
        for request, (ids, steps) in zip(cases, answers, strict=True):
            if ids != cases[request]:
                yield f"SQLite's {query.__name__}, {cents}: {request} gave {ids}"
            if query is union_query and steps > 3000:
                yield f"SQLite's union_query, {cents}: {request} took {steps} steps"


def check_postgres(cents, cases, index=INDEX, query=table_query):
    answers = ask_postgres(setup(cents, index), query, cases)
    for request, (ids, read) in zip(cases, answers, strict=True):
        if ids != cases[request]:
            yield f"Postgres, {cents}: {request} gave {ids}"
        if not len(ids) <= read < 100:
            yield f"Postgres, {cents}: {request} read {read} rows"


def main(database):
    check = {"sqlite": check_sqlite, "postgres": check_postgres}[database]
    tables = [*known_cases(), *drawn_cases()]
    faults = [fault for cents, cases in tables for fault in check(cents, cases)]
    if database == "postgres":
        faults += check_postgres(SHOP_CENTS, SHOP_CASES, SHOP_INDEX, lambda _: SHOP_QUERY)
    if faults:
        raise SystemExit("\n".join([*faults[:10], f"{len(faults)} faults in all"]))


if __name__ == "__main__":
    main(sys.argv[1])
