"""A small store to try tmquote with. It serves a file of source<TAB>target lines.

    python3 store.py PORT FILE
"""
import collections
import http.server
import json
import re
import sys


def words(text):
    return set(re.findall(r"[^\W\d]\w*", text.lower()))


def make_server(port, pairs):
    by_word = collections.defaultdict(list)
    for at, (source, _) in enumerate(pairs):
        for word in words(source):
            by_word[word].append(at)

    def candidates(text, limit):
        shared = collections.Counter(at for word in words(text) for at in by_word.get(word, []))
        return [{"source": pairs[at][0], "target": pairs[at][1]} for at, _ in shared.most_common(limit)]

    class Store(http.server.BaseHTTPRequestHandler):
        def do_POST(self):
            search = json.loads(self.rfile.read(int(self.headers["Content-Length"])))
            results = [
                {"id": query["id"], "candidates": candidates(query["text"], search["limit"])}
                for query in search["queries"]
            ]
            body = json.dumps({"results": results}).encode()
            self.send_response(200)
            self.send_header("Content-Type", "application/json")
            self.send_header("Content-Length", str(len(body)))
            self.end_headers()
            self.wfile.write(body)

        def log_message(self, *_):
            pass

    return http.server.ThreadingHTTPServer(("127.0.0.1", port), Store)


if __name__ == "__main__":
    with open(sys.argv[2], encoding="utf-8") as lines:
        pairs = [line.rstrip("\n").split("\t") for line in lines]
    make_server(int(sys.argv[1]), pairs).serve_forever()
