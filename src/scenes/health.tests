// Anyone can call the health check, with no token.
import keys
import server/scenarios { anonymous }
import ./helpers { Framing, send_part, with_server }

with scenarios
with Keys, keys.KeyChecks = helpers.fake_keys()

test "the health check says ok" {
  with_server(() => {
    reply = anonymous().get("/healthz")
    expect reply.status() == 200 and reply.body == "ok"
  })
}

test "the health check takes a body of up to 64 KiB" {
  framing = each(Framing.all)
  (size, status) = each((65_536, 200), (65_537, 413), (1_048_576, 413))
  with_server(() => {
    request = framing.request(anonymous(), "GET", "/healthz", " ".repeat(size))
    expect send_part("check", request) == status
  })
}

test "a health check that states too large a size is refused without waiting for the rest" {
  sent = each(0, 1_000_000)
  with_server(() => {
    head = helpers.head(anonymous(), "GET", "/healthz", "content-length: 1048576")
    expect send_part("check", head + " ".repeat(sent)) == 413
    expect anonymous().get("/healthz").status() == 200
  })
}
