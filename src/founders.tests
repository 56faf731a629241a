import json
import server/scenarios { checkpoint, count_writes_containing, run_command, start }
import ./main
import ./requests { expect_refused, found_with_key, paste, sign_up }
import ./scenes { Company, company, with_server }

with scenarios

test "with FOUNDER_KEY set, a new workspace needs the key, and an old one doesn't" {
  with_server(() => {
    Company { acme, dee, gil, .. } = company()
    start(["FOUNDER_KEY=open sesame 42"])
    expect_refused(gil.post("/workspaces", `{"name":"Acme","places":3}`), 403, "needs_founder_key")
    expect_refused(found_with_key(gil, `"Open sesame 42"`), 403, "needs_founder_key")
    expect gil.get("/workspaces").int_at("items.size") == 0
    expect found_with_key(gil, `"open sesame 42"`).status() == 201
    expect paste(dee, acme, "hal@example.com", "design", "viewer").status() == 200
  })
}

test "whatever FOUNDER_KEY is, just that text creates a workspace" (drawn: Text, guess: Text) {
  set_time_limit(5m)
  key = each("42", " ", "zoë\n", "k{drawn}")
  with_server(() => {
    ann = sign_up("ann")
    start(["FOUNDER_KEY={key}"])
    texts: List<Text> = [
      "",
      guess,
      key.trim(),
      "{key} ",
      "{key}\u{0}",
      key.upper_ascii(),
      key.first_bytes(key.size - 1),
      key.replace("ë", "e\u{308}"),
    ]
    for text in texts {
      if text != key {
        expect_refused(found_with_key(ann, json.quote(text)), 403, "needs_founder_key")
      }
    }

    for other in ["null", "42", "true", "[{json.quote(key)}]"] {
      expect_refused(found_with_key(ann, other), 403, "needs_founder_key")
    }

    expect ann.get("/workspaces").int_at("items.size") == 0
    expect found_with_key(ann, json.quote(key)).status() == 201
  })
}

test "without FOUNDER_KEY, founder_key is ignored" {
  with_server(() => {
    ann = sign_up("ann")
    for key in [`"any text"`, `""`, "null", "42", "[]"] {
      expect found_with_key(ann, key).status() == 201
    }
  })
}

test "the founder key isn't stored, logged or shown, even with a repeat or a mistake" {
  with_server(() => {
    ann = sign_up("ann")
    since = checkpoint()
    start(["FOUNDER_KEY=open sesame 42"])
    keyed = ann.with_header("idempotency-key", "k")
    created = found_with_key(keyed, `"open sesame 42"`)
    replies = [
      created,
      found_with_key(keyed, `"open sesame 42"`),
      found_with_key(keyed, `"open sesame 42!"`),
      found_with_key(ann, `"open sesame 42" ?`),
      ann.post("/workspaces", `{"name":"Acme","places":0,"founder_key":"open sesame 42"}`),
    ]
    expect replies.map(reply => Int(reply.status())) == [201, 201, 403, 400, 400]
    expect replies[1].body == created.body and not replies.any(reply => reply.contains("sesame"))

    // A repeat still matches under another key, so the request's stored hash doesn't cover the key.
    start(["FOUNDER_KEY=new sesame"])
    expect found_with_key(keyed, `"new sesame"`).body == created.body
    expect ann.get("/workspaces").int_at("items.size") == 1
    expect count_writes_containing("Acme") > 0 and count_writes_containing("sesame") == 0
    expect since.was_logged("POST /workspaces") and since.places_reached("sesame").is_empty()
  })
}

test "an empty FOUNDER_KEY stops the service from starting" {
  scenarios.run(main.main, autostart: false, () => {
    ended = run_command("FOUNDER_KEY=")
    expect ended.exit_code == 2 and ended.stderr.contains("FOUNDER_KEY")
  })
}
