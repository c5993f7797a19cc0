// Tests of what outsiders can't do or learn, and of who can learn a site's record ids.
import server/scenarios { Reply, TestClient, anonymous }
import server/two_worlds
import ./bodies { band, batch, codebook, missing }
import ./farm_survey { crop, french_crops, french_records, french_sizes, full_team, size }
import ./teams { Team, new_survey, sign_up, with_server }

with scenarios

// The requests that the access test in main.tests can't make up, since their parts have to agree
// with each other: a pool of two variables or with codes set aside, each case of a code's meaning,
// and each kind of variable.
const intricate_requests: List<(Text, Text, Text)> = [
  ("GET", "/pool?site=fr&site=pl&variable=crop&variable=size", ""),
  ("GET", "/pool?site=fr&site=pl&variable=crop&aside=pl:crop:2&aside=fr:size", ""),
  ("GET", "/pool?site=fr&site=pl&variable=crop&rare=100", ""),
  ("PUT", "/variables/land", crop),
  ("PUT", "/variables/herd", size),
  ("PUT", "/variables/crop", crop.replace("Main crop", "Crop")),
  ("PUT", "/variables/size", size.replace("Farm size", "Size")),
  ("PUT", "/sites/fr/codes/crop", french_crops.replace(`["oats"]`, `["oats","vines"]`)),
  ("PUT", "/sites/pl/codes/size", codebook([band("x", from: 1.0, below: 3.0)])),
  ("PUT", "/sites/pl/codes/size", codebook([missing("x", "dont_know")])),
]

fn send(client: TestClient, method: Str, path: Str, body: Str) -> Reply {
  match method {
    "GET" => client.get(path)
    "PUT" => client.put(path, body)
    "POST" => client.post(path, body)
    "DELETE" => client.delete(path)
    else => panic("the API has no other method")
  }
}

// What the coordinator sees of everything that those requests could change.
fn Team.definitions(self) -> List<Text> {
  paths = ["/variables", "/sites/fr/codes/crop", "/sites/pl/codes/size"]
  paths.map(path => @coordinator.get("{@path}{path}").body)
}

test "another survey's people are refused the requests that the access test can't make up" {
  with_server(() => {
    (team, other) = (full_team("ann"), full_team("bo"))
    leaver = team.add_person("leaver", `{"role":"coordinator"}`)
    expect team.coordinator.delete("{team.path}/people/leaver").status() == 204

    // Bo coordinates his own survey, and that gives him no more than an analyst's rights in Ann's.
    expect team.coordinator.put("{team.path}/people/bo", `{"role":"analyst"}`).status() == 204
    boss = other.add_person("boss", `{"role":"coordinator"}`)
    untouched = other.definitions()
    for (method, path, body) in intricate_requests {
      (before, url) = (team.definitions(), "{team.path}{path}")
      for outsider in [boss, other.french, other.polish, other.analyst, leaver] {
        refused = send(outsider, method, url, body)
        expect refused.status() == 404
        expect refused.body == send(outsider, method, "/surveys/unknown{path}", body).body
      }

      is_read = method == "GET"
      expect send(anonymous(), method, url, body).status() == 401
      expect send(other.coordinator, method, url, body).status() == if is_read { 200 } else { 403 }
      expect team.definitions() == before

      // The request itself is a good one, and only reaches the survey that it names.
      expect send(team.coordinator, method, url, body).status() == if is_read { 200 } else { 204 }
      expect (team.definitions() == before) == is_read
      expect other.definitions() == untouched
    }
  })
}

// This runs twice, with the site and its record and without them, and fails if an outsider sees any
// difference. It tries every word of the scene in every input, so the scene has to be small.
test "nobody outside a survey can tell that it has a site or a record" {
  set_time_limit(5m)
  two_worlds.run(with_server, worlds => {
    (ann, bo) = (sign_up("ann"), sign_up("bo"))
    path = new_survey(ann)
    _ = worlds.secretly(owner: ann, outsiders: [bo, anonymous()], () => {
      expect ann.put("{path}/sites/fr", `{"label":"France"}`).status() == 204
      ann.post("{path}/sites/fr/records", `{"records":{"a":{}}}`)
    })

    worlds.also_get(["{path}/pool?site=fr&variable=crop"])
  })
}

// That scene has no variable or codes, so here an outsider names ones that exist and ones that
// don't.
test "an outsider is answered as if there were no such survey, whatever they name" {
  with_server(() => {
    (team, eve) = (full_team("ann"), sign_up("eve"))
    var requests: List<(Text, Text, Text)> = [("GET", "", ""), ("GET", "/variables", "")]
    for name in ["ann", "ann_fr", "eve", "nobody"] {
      for method in ["PUT", "DELETE"] {
        requests.push((method, "/people/{name}", `{"role":"partner","site":"fr"}`))
      }
    }

    for site in ["fr", "pl", "xx"] {
      for method in ["PUT", "DELETE"] { requests.push((method, "/sites/{site}", `{"label":"A"}`)) }
      for method in ["GET", "POST"] {
        requests.push((method, "/sites/{site}/records", batch(french_records)))
      }

      requests.push(("DELETE", "/sites/{site}/records/f3", ""))
      for variable in ["crop", "size", "herd"] {
        requests.push(("GET", "/pool?site={site}&variable={variable}", ""))
        for rare in ["3", "-1"] {
          requests.push(("GET", "/pool?site={site}&variable={variable}&rare={rare}", ""))
        }

        for ending in ["", ":", ":1", ":8"] {
          requests.push(("GET", "/pool?site=fr&variable=crop&aside={site}:{variable}{ending}", ""))
        }

        for method in ["GET", "PUT", "DELETE"] {
          requests.push((method, "/variables/{variable}", size))
          requests.push((method, "/sites/{site}/codes/{variable}", french_sizes))
        }
      }
    }

    for (method, path, body) in requests {
      refused = send(eve, method, "{team.path}{path}", body)
      expect refused.status() == 404
      expect refused.body == send(eve, method, "/surveys/unknown{path}", body).body
    }
  })
}

test "an outsider's malformed request gets the same 400 as for no survey" {
  with_server(() => {
    (team, eve) = (full_team("ann"), sign_up("eve"))
    for (method, path, body) in [
      ("GET", "/pool?site=.fr&variable=crop", ""),
      ("PUT", "/people/eve", `{"role":"king"}`),
    ] {
      refused = send(eve, method, "{team.path}{path}", body)
      expect refused.status() == 400
      expect refused.body == send(eve, method, "/surveys/unknown{path}", body).body
    }
  })
}

// The site has one record in both worlds, under different ids. The scene has no variable, since
// every word of a pooled table would be tried in every input, so the next test covers that route.
test "an analyst or another site's partner can't tell what a site's record ids are" {
  set_time_limit(5m)
  role = each(`{"role":"analyst"}`, `{"role":"partner","site":"pl"}`)
  two_worlds.run(with_server, worlds => {
    (ann, bo) = (sign_up("ann"), sign_up("bo"))
    path = new_survey(ann)
    for site in ["fr", "pl"] {
      expect ann.put("{path}/sites/{site}", `{"label":"Farms"}`).status() == 204
    }

    expect ann.put("{path}/people/bo", role).status() == 204
    (french, polish) = ("{path}/sites/fr/records", "{path}/sites/pl/records")
    _ = worlds.secretly_either(
      owner: ann,
      outsiders: [bo],
      () => ann.post(french, `{"records":{"a":{}}}`),
      () => ann.post(french, `{"records":{"b":{}}}`),
    )

    // Bo guesses the id that the first world has, at that site and at the other.
    for records in [french, polish] {
      _ = bo.delete("{records}/a")
      _ = bo.post(records, `{"records":{"a":{}}}`)
    }

    _ = bo.delete("{path}/sites/fr")
  })
}

test "the pooled table is the same whatever the records' ids are, and their order" {
  with_server(() => {
    Team { path, french, analyst, .. } = full_team("ann")
    pool = "{path}/pool?site=fr&site=pl&variable=crop&variable=size"
    before = analyst.get(pool)
    var renamed = batch(french_records)
    for n in 1..=4 {
      expect french.delete("{path}/sites/fr/records/f{n}").status() == 204
      renamed = renamed.replace("\"f{n}\"", "\"farm-{9 - n}\"")
    }

    expect french.post("{path}/sites/fr/records", renamed).int_at("added") == 4
    expect before.int_at("records") == 6 and analyst.get(pool).body == before.body
  })
}
