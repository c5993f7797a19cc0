// These tests run the real server, with and without a join key.
import json
import tasks
import server/scenarios {
  Checkpoint, Reply, anonymous, as_user, becomes_true, count_files_containing,
  count_writes_containing, run_command, send_sigterm, start, start_command,
}
import ./main
import ./rotation_survey { with_rotation }
import ./teams { new_survey }

with scenarios

const first_key = "barley-and-oats-2027"
const second_key = "wheat-and-rye-2028"

fn with_key(key: Str, scenario: fn()) {
  scenarios.run(main.main, settings: ["JOIN_KEY={key}"], scenario)
}

fn login_of(name: Str, key: Str? = none) -> Text {
  login = json.object().put("name", name).put("password", "a long password")
  if key is some(sent) { login.put("join_key", sent).finish() } else { login.finish() }
}

// The same login, with any JSON as its key.
fn login_with_json(name: Str, key: Str) -> Text {
  "{login_of(name).trim_suffix("}")},\"join_key\":{key}}"
}

fn join_as(name: Str, key: Str? = none) -> Reply { anonymous().post("/join", login_of(name, key)) }
fn log_in_as(name: Str) -> Reply { anonymous().post("/login", login_of(name)) }
fn refusal(reply: Reply) -> Text { "{reply.status()} {reply.text_at("error")}" }

// Covers the log, what was printed and every write to the disk, since the scene began.
fn was_printed_or_saved(text: Str) -> Bool {
  not Checkpoint {}.places_reached(text).is_empty() or count_writes_containing(text) > 0
}

const odd_keys: List<Text> = ["null", "7", "true", "[]", "\{}", `"\u0000"`, `"\ud800"`]

test "only the current key makes an account, and it gives no role" {
  with_key(first_key, () => {
    joined = join_as("ann", first_key)
    expect joined.status() == 200 and not joined.contains(first_key)
    ann = as_user("ann").with_login(joined)
    survey = new_survey(ann)
    expect as_user("bob").with_login(join_as("bob", first_key)).get(survey).status() == 404

    refused = join_as("eve")
    expect refusal(refused) == "403 bad_join_key"
    for key in ["", "barley-and-oats-202", "barley-and-oats-20277", "Barley-and-oats-2027"] {
      for name in ["eve", "ann"] {
        reply = join_as(name, key)
        expect reply.status() == 403 and reply.body == refused.body
      }
    }

    expect log_in_as("eve").status() == 401
    expect refusal(join_as("ann", first_key)) == "409 taken"
    expect refusal(join_as("marie@example.org", first_key)) == "400 bad_name"

    start(["JOIN_KEY={second_key}"])
    expect ann.get(survey).text_at("title") == "Farms" and log_in_as("ann").status() == 200
    expect refusal(join_as("eve", first_key)) == "403 bad_join_key"
    expect join_as("eve", second_key).status() == 200

    send_sigterm()
    expect not was_printed_or_saved(first_key) and not was_printed_or_saved(second_key)

    // These show that the search would have found a key in either place.
    expect was_printed_or_saved("Farms") and was_printed_or_saved("listening on")
  })
}

test "without the key, the refusal is the same whatever else is wrong with a sign-up" {
  with_key(first_key, () => {
    refused = join_as("eve")
    var bodies: List<Text> = ["", "\{", "[]", "\{}", `{"name":"eve","password":"x"}`]
    bodies.push(login_of("marie@example.org"))
    for key in odd_keys { bodies.push(login_with_json("eve", key)) }
    for key in [" {first_key}", "{first_key}\n", "{first_key}\0", first_key.repeat(3000)] {
      bodies.push(login_of("eve", key))
    }

    for body in bodies {
      reply = anonymous().post("/join", body)
      expect reply.status() == 403 and reply.body == refused.body
    }

    expect log_in_as("eve").status() == 401
  })
}

test "a form can carry the key, and a key may have any characters" {
  key = " blé & orge = 100% "
  with_key(key, () => {
    form = "name=ann&password=a+long+password"
    expect refusal(anonymous().post("/join", form, :form)) == "403 bad_join_key"
    expect anonymous().post("/join", "{form}&join_key={key.percent_encode()}", :form).status()
      == 200
    expect refusal(join_as("bob", key.trim())) == "403 bad_join_key"
    expect join_as("bob", key).status() == 200
  })
}

test "the key isn't shown or saved when it's sent in a bad request, or to the wrong place" {
  with_key(first_key, () => {
    login = login_of("ann", first_key)
    client = anonymous().with_header("idempotency-key", "the-first-try-at-joining")
    for (path, body) in [
      ("/join?join_key={first_key}", login_of("ann")),
      ("/join", login.trim_suffix("}")),
      ("/join", login.replace("a long password", "short")),
      ("/join", login.replace(`"name"`, `"nom"`)),
      ("/join", login_with_json("ann", "[\"{first_key}\"]")),
      ("/join", login_with_json("ann", "\"{first_key}\",\"join_key\":\"{first_key}\"")),
      ("/login", login),
      ("/join", login),
      ("/join", login),
      ("/login", login),
    ] {
      expect not client.post(path, body).contains(first_key)
    }

    expect log_in_as("ann").status() == 200
    send_sigterm()
    expect not was_printed_or_saved(first_key)
  })
}

test "when several ask for one name at once, it goes to one of those with the key" {
  with_key(first_key, () => {
    keys = [second_key, first_key, first_key]
    statuses = simulate(only: [], () => tasks.map_index(3, i => join_as("ann", keys[i]).status()))
    expect statuses == [403, 200, 409] or statuses == [403, 409, 200]
  })
}

test "with no key set, anyone on this machine may join, and any key is ignored" {
  scenarios.run(main.main, () => {
    expect join_as("cat").status() == 200 and join_as("dan", "x").status() == 200
    for i, key in odd_keys {
      expect anonymous().post("/join", login_with_json("odd{i}", key)).status() == 200
    }
  })
}

test "with no key set, sign-up is closed on any other address, and members carry on" {
  host = each("0.0.0.0", "::")
  scenarios.run(main.main, () => {
    ann = as_user("ann").with_login(join_as("ann"))
    start(["HOST={host}"])
    for reply in [join_as("eve"), join_as("eve", first_key), join_as("ann")] {
      expect refusal(reply) == "403 sign_up_closed"
    }

    expect log_in_as("eve").status() == 401
    expect ann.get("/surveys").status() == 200 and log_in_as("ann").status() == 200

    start(["JOIN_KEY={first_key}"])
    expect refusal(join_as("eve")) == "403 bad_join_key"
    expect join_as("eve", first_key).status() == 200
  })
}

test "setting a key, and then removing it, leaves accounts, tokens and roles working" {
  scenarios.run(main.main, () => {
    ann = as_user("ann").with_login(join_as("ann"))
    survey = new_survey(ann)
    send_sigterm()

    // A variable that's given to `start` would stay set for later starts.
    keyed = start_command("JOIN_KEY={first_key}")
    expect becomes_true(10s, () => keyed.stdout().contains("ready"))
    expect refusal(join_as("bob")) == "403 bad_join_key"
    bob = as_user("bob").with_login(join_as("bob", first_key))
    expect ann.put("{survey}/people/bob", `{"role":"analyst"}`).status() == 204
    keyed.signal(:kill)

    start([])
    expect bob.get(survey).text_at("people.ann.role") == "coordinator"
    expect log_in_as("bob").status() == 200 and join_as("cat").status() == 200
  })
}

test "a key of the wrong size stops the server before it touches its data" {
  key = each("", "k".repeat(15), "k".repeat(201), "é".repeat(101))
  scenarios.run(main.main, autostart: false, () => {
    ended = run_command("PORT=8090 DATA=data JOIN_KEY='{key}'")
    expect ended.exit_code == 2 and ended.stderr.contains("JOIN_KEY")
    expect key.is_empty() or not "{ended.stdout}{ended.stderr}".contains(key)
    expect count_writes_containing("") == 0 and count_files_containing("") == 0
  })
}

test "a key of 16 or 200 bytes lets someone join" {
  key = each("k".repeat(16), "k".repeat(200), "é".repeat(8))
  with_key(key, () => {
    expect refusal(join_as("ann")) == "403 bad_join_key" and join_as("ann", key).status() == 200
  })
}

test "logging out ends only that token, and the health check needs none" {
  with_rotation(team => {
    (first, second) = (team.coordinator, as_user("ann").with_login(teams.log_in("ann")))
    expect first.post("/logout", "").status() == 204
    expect first.get(team.path).status() == 401 and second.get(team.path).status() == 200
    expect anonymous().get("/healthz").status() == 200
  })
}
