"""What the scripts in this folder share: the built server, and its database."""
import contextlib, functools, json, os, subprocess, time, urllib.error, urllib.request

ADMIN = "a token for this script alone"
opener = urllib.request.build_opener(urllib.request.ProxyHandler({}))


def send(method, path, body=None, token=ADMIN):
    request = urllib.request.Request(
        os.environ["URL"] + path, None if body is None else json.dumps(body).encode(),
        {"authorization": f"Bearer {token}", "content-type": "application/json"}, method=method)
    try:
        return opener.open(request, timeout=60)
    except urllib.error.HTTPError as refusal:
        return refusal


def call(method, path, body=None, token=ADMIN):
    reply = send(method, path, body, token)
    return reply.status, json.loads(reply.read() or "null")


def timed(method, path, expected=200, most_seconds=10, body=None, token=ADMIN):
    """Expects this status in this time, and returns the reply's body. Prints the time of a slow one."""
    began = time.monotonic()
    status, reply = call(method, path, body, token)
    seconds = time.monotonic() - began
    if seconds > 0.1:
        print(f"{seconds:.2f} s  {method} {path}")
    assert status == expected, (method, path, status, reply)
    assert seconds < most_seconds, (method, path, seconds)
    return reply


get = functools.partial(timed, "GET")


def add_account():
    """Returns its token."""
    account = call("POST", "/accounts", {"name": "A writer", "role": "member"})[1]["id"]
    return call("POST", f"/accounts/{account}/token")[1]["token"]


def name(number):
    return f"{number:048}"


def sql_name(number):
    return f"lpad(({number})::text, 48, '0')"


def run_sql(statements):
    subprocess.run(["psql", os.environ["DATABASE_URL"], "-q", "-v", "ON_ERROR_STOP=1"], input=statements.encode(), check=True)


TABLES = ["story", "scene", "choice", "fact", "reveal", "mention", "condition"]


def gather_statistics():
    run_sql(f"analyze {', '.join(TABLES)}")


def sql_for_stories(count, size):
    """For a database that has none."""
    each = f"from story, generate_series(1, {size}) n"
    return f"""
        insert into story (id, title) select 'tenant:' || md5(n::text), 'Another' from generate_series(1, {count}) n;
        insert into scene select id, {sql_name("n")}, '' {each};
        insert into fact select id, {sql_name("n")}, 'A fact' {each};
        insert into choice select n, id, {sql_name("n")}, {sql_name("n")}, 'Wait' {each};
        insert into condition select id, n, {sql_name("n")}, true {each};
        insert into reveal select id, {sql_name("n")}, {sql_name("n")} {each};
        insert into mention select n, id, {sql_name("n")}, {sql_name("n")}, 'A line' {each}"""


def start_with_other_stories(count, size):
    """Postgres's statistics are of these alone, as they are until a tenth of a table has changed."""
    run_sql(f"truncate {', '.join(TABLES)}; {sql_for_stories(count, size)}")
    gather_statistics()


def wait_until_up():
    for _ in range(600):
        try:
            return opener.open(os.environ["URL"] + "/healthz", timeout=5)
        except OSError:
            time.sleep(0.1)
    raise SystemExit("the server didn't start")


@contextlib.contextmanager
def running_server():
    server = subprocess.Popen([os.environ["PROGRAM"]], env={**os.environ, "ADMIN_TOKEN": ADMIN})
    try:
        wait_until_up()
        yield
    finally:
        server.terminate()
        server.wait()
