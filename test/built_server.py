"""Starts the built server for a script, and calls its exports."""
import contextlib, json, os, subprocess, tarfile, time, urllib.error, urllib.request

URL, PASSWORD = os.environ["URL"], "a-long-password"
browser = urllib.request.build_opener(urllib.request.ProxyHandler({}))
cookies = {}


def call(export, **arguments):
    headers = {"content-type": "application/json", "origin": URL, "cookie": "; ".join(cookies.values())}
    request = urllib.request.Request(f"{URL}/_calls/{export}", json.dumps(arguments).encode(), headers)
    try:
        with browser.open(request, timeout=60) as reply:
            for header in reply.headers.get_all("set-cookie") or []:
                cookies[header.split("=")[0]] = header.split(";")[0]
            return json.loads(reply.read() or "null")
    except urllib.error.HTTPError as refusal:
        raise SystemExit(f"{export}: {refusal.code} {refusal.read().decode()}")


def timed(export, **arguments):
    start = time.monotonic()
    result = call(export, **arguments)
    print(f"{export}: {time.monotonic() - start:.3f} s")
    return result


def wait_for_server():
    for _ in range(300):
        try:
            return browser.open(f"{URL}/healthz", timeout=5).close()
        except OSError:
            time.sleep(0.1)
    raise SystemExit("the server didn't start")


def sign_in(email):
    call("account/sign_in", email=email, password=PASSWORD)


@contextlib.contextmanager
def running():
    """The admin is signed in, and mail goes to server.log."""
    settings = {"ADMIN_EMAIL": "admin@example.com", "ADMIN_PASSWORD": PASSWORD, "SMTP": "log"}
    with open("server.log", "w") as log:
        server = subprocess.Popen([os.environ["PROGRAM"]], env=os.environ | settings, stdout=log, stderr=log)
        try:
            wait_for_server()
            sign_in("admin@example.com")
            yield
        finally:
            server.kill()
            server.wait()


def running_on(archive_name):
    """The same, on the data that an earlier release saved in that archive."""
    with tarfile.open(os.path.join(os.path.dirname(__file__), archive_name)) as archive:
        archive.extractall()
    return running()
