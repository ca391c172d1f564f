"""Sends requests to the built server."""
import http.client
import json
import os
import select
import time
import urllib.error
import urllib.request


def call(token, method, path, body=None, expected=200):
    request = urllib.request.Request(
        os.environ["URL"] + path,
        method=method,
        data=None if body is None else json.dumps(body, indent=2).encode(),
        headers={"authorization": f"Bearer {token}", "content-type": "application/json"},
    )
    try:
        response = urllib.request.urlopen(request, timeout=150)
    except urllib.error.HTTPError as refusal:
        response = refusal
    text = response.read()
    assert response.status == expected, (method, path, response.status, text[:300])
    return json.loads(text) if text else None


def send(token, method, path, body=None):
    """Sends a request, and returns its connection without waiting for the reply."""
    connection = http.client.HTTPConnection("127.0.0.1", os.environ["PORT"], timeout=200)
    connection.request(method, path, body and json.dumps(body), {"authorization": f"Bearer {token}"})
    return connection


def timed(label, *args, **options):
    start = time.monotonic()
    reply = call(*args, **options)
    print(f"{label}: {time.monotonic() - start:.2f} s", flush=True)
    return reply


def longest_read_during(connections, student_id, student):
    """Reads a kit again and again, until each connection has its reply."""
    longest = 0
    for connection in connections:
        reply = select.poll()
        reply.register(connection.sock, select.POLLIN)
        while not reply.poll(100):
            asked = time.monotonic()
            call(student, "GET", f"/students/{student_id}/kit")
            longest = max(longest, time.monotonic() - asked)
    return longest
