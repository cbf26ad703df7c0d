#!/usr/bin/env python3
# Runs the built tool over real sockets, on large and awkward documents. The program's path is in
# PROGRAM, and a free port in PORT.
import http.server
import itertools
import json
import os
import random
import subprocess
import threading
import time

known = {}  # The stores' past work, by masked text.
filler = [{"source": f"An unrelated sentence about topic{i} and little else.", "target": "x"} for i in range(9)]


class Store(http.server.BaseHTTPRequestHandler):
    def do_POST(self):
        search = json.loads(self.rfile.read(int(self.headers["Content-Length"])))
        results = [{"id": q["id"], "candidates": known.get(q["text"], []) + filler} for q in search["queries"]]
        body = json.dumps({"results": results}).encode()
        self.send_response(200 if self.path in ("/own/search", "/client/search") else 404)
        self.send_header("Content-Length", str(len(body)))
        self.end_headers()
        self.wfile.write(body)

    def log_message(self, *_):
        pass


server = http.server.ThreadingHTTPServer(("127.0.0.1", int(os.environ["PORT"])), Store)
threading.Thread(target=server.serve_forever, daemon=True).start()


def run(name, document, exit_code=0, own="own"):
    with open("in", "wb") as file:
        file.write(document if isinstance(document, bytes) else document.encode())
    url = f"http://127.0.0.1:{server.server_port}"
    began = time.monotonic()
    done = subprocess.run(
        [os.environ["PROGRAM"], *"in --from en --to de --rate 0.1 --draft out --overwrite".split()],
        env={**os.environ, "OWN_STORE_URL": f"{url}/{own}", "CLIENT_STORE_URL": f"{url}/client"},
        capture_output=True, text=True, timeout=120,
    )
    print(f"{name}: {time.monotonic() - began:.1f} s")
    assert done.returncode == exit_code, (name, done.returncode, done.stderr)
    return done


def row(done, label):
    """Returns the sentences and the words in a row of the quote."""
    line = next(line for line in done.stdout.splitlines() if line.startswith(label))
    return [int(cell) for cell in line[len(label):].split()[:2]]


# A book of about a million words, in which some words are far commoner than others.
rng = random.Random(1)
vocabulary = [f"w{i}" for i in range(20_000)]
weights = list(itertools.accumulate(1 / (rank + 1) for rank in range(len(vocabulary))))
firsts = list(dict.fromkeys(
    " ".join(rng.choices(vocabulary, cum_weights=weights, k=rng.randint(5, 28))).capitalize() + "."
    for _ in range(55_000)
))
known.update({text: [{"source": text, "target": "Bekannt."}] for text in firsts[:1000]})
book = firsts + rng.choices(firsts, k=5000)
done = run("a book", "\n".join(book))
assert row(done, "Total") == [len(book), sum(len(text.split()) for text in book)]
assert row(done, "Repetition")[0] == 5000 and row(done, "100% match")[0] == 1000

done = run("a catalog", " ".join(f"Order the part P{i} from your local dealer." for i in range(50_000)))
assert row(done, "New") == [1, 8] and row(done, "85-94% match")[0] == 49_999

endless = " ".join(vocabulary[:10_000])
done = run("two endless sentences", f"{endless} a\n\n{endless} b")
assert row(done, "95-99% match") == [1, 10_001]

done = run("unclosed formatting", "".join(opener * 100_000 for opener in ["<!-- ", "< ", "[ ", "]( ", "& "]) + "end")
assert row(done, "Total") == [1, 1]

done = run("a store that's gone", " ".join(firsts[:500]), exit_code=1, own="gone")
assert done.stdout.startswith("PROVISIONAL") and done.stdout.count("no answer from the translator's store") == 500

assert "UTF-8" in run("not text", b"PK\x03\x04\xff", exit_code=2).stderr
