// These tests run the real server on a simulated network, disk and clock.
import tasks
import server/access_test { Customer }
import server/request_search
import server/scenarios { Reply, TestClient, anonymous, kill, start }
import server/two_worlds
import ./bodies { band, batch, blanks, code, codebook, missing, record }
import ./farm_survey {
  crop, define_codes, define_variables, french_crops, french_records, french_sizes, full_team,
  polish_crops, polish_records, size,
}
import ./teams { Team, new_survey, new_team, sign_up, with_server }

test "a site submits, corrects and deletes its records, and others can't even read them"
    with scenarios {
  with_server(() => {
    Team { path, french, polish, analyst, .. } = full_team("ann")
    records = "{path}/sites/fr/records"
    expect french.post(records, `{"records":{"f1":{"crop":"orge"},"f5":{}}}`).body
      == `{"added":1,"replaced":1}`
    expect french.delete("{records}/f2").status() == 204
      and french.delete("{records}/f2").status() == 404
    for other in [polish, analyst] {
      expect other.get(records).status() == 403 and other.delete("{records}/f1").status() == 403
      expect other.post(records, batch(french_records)).status() == 403
    }

    kill()
    start([])
    expect french.get(records).body
      == `{"total":4,"records":{"f1":{"crop":"orge"},"f3":{"crop":"avoine","size":"L"},"f4":{"crop":"-9"},"f5":{}}}`
  })
}

test "a site's records come in pages" with scenarios {
  with_server(() => {
    Team { path, polish, .. } = full_team("ann")
    records = "{path}/sites/pl/records"
    expect polish.post(records, blanks(200)).int_at("added") == 200
    first = polish.get(records)
    expect first.int_at("total") == 202 and not first.contains(`"f1"`)
    expect polish.get("{records}?from={first.text_at("next")}").body
      == batch(polish_records).replace(`{"records"`, `{"total":202,"records"`)
  })
}

test "a cursor from one site's list shows nothing of it in another's" with scenarios {
  with_server(() => {
    Team { path, french, polish, .. } = full_team("ann")
    (theirs, own) = ("{path}/sites/fr/records", "{path}/sites/pl/records")
    expect french.post(theirs, blanks(200)).int_at("added") == 200
    cursor = french.get(theirs).text_at("next")
    expect polish.get("{own}?from={cursor}").body == polish.get(own).body
    expect polish.get("{theirs}?from={cursor}").status() == 403
  })
}

test "a from that isn't one of the list's own cursors gives the first page" with scenarios {
  with_server(() => {
    Team { path, coordinator, .. } = full_team("ann")
    (own, theirs) = ("{path}/sites/fr/records", "{path}/sites/pl/records")
    expect coordinator.post(theirs, blanks(200)).status() == 200
    for list in [own, "/surveys"] {
      for from in ["f2", "%21", "0", coordinator.get(theirs).text_at("next")] {
        expect coordinator.get("{list}?from={from}").body == coordinator.get(list).body
      }
    }
  })
}

test "someone who was removed gets the first reply to a repeat, and nothing is saved"
    with scenarios {
  with_server(() => {
    Team { path, coordinator, french, .. } = full_team("ann")
    (records, body) = ("{path}/sites/fr/records", batch([record("f5")]))
    keyed = french.with_header("idempotency-key", "the first batch")
    first = keyed.post(records, body)
    expect coordinator.delete("{records}/f5").status() == 204
    expect coordinator.delete("{path}/people/ann_fr").status() == 204

    expect keyed.post(records, body).body == first.body
    expect french.post(records, body).status() == 404
    expect coordinator.get(records).int_at("total") == 4
  })
}

test "a site can't be removed while it has a record, even one with no answers" with scenarios {
  with_server(() => {
    Team { path, coordinator, .. } = new_team("ann")
    expect coordinator.put("{path}/sites/de", `{"label":"Germany"}`).status() == 204
    expect coordinator.post("{path}/sites/de/records", `{"records":{"a":{}}}`).status() == 200
    expect coordinator.delete("{path}/sites/de").status() == 409
  })
}

test "a batch with an unknown code or a repeated id saves nothing" with scenarios {
  with_server(() => {
    Team { path, polish, .. } = full_team("ann")
    records = "{path}/sites/pl/records"
    expect polish.post(records, `{"records":{"a":{"crop":"1"},"b":{"crop":"blé"}}}`)
        .text_at("field")
      == "records.b.crop"
    expect polish.post(records, `{"records":{"a":{"size":"S"}}}`).text_at("field")
      == "records.a.size"
    expect polish.post(records, `{"records":{"a":{"crop":"1"},"a":{"crop":"2"}}}`).status() == 400
    expect polish.get(records).int_at("total") == 2
  })
}

fn Team.submit_pair(self, i: Int) -> Reply {
  @polish.post("{@path}/sites/pl/records", batch(polish_records).replace(`"f`, "\"batch{i}-"))
}

// This runs many times, each with a different crash, power loss or disk fault.
test "whatever fails, a batch is saved whole or not at all, and a retry counts nothing twice"
    with scenarios {
  set_time_limit(5m)
  with_server(() => {
    team = new_team("ann")
    define_codes(team)
    replies = simulate(() => tasks.map_index(3, i => team.submit_pair(i)))

    saved = team.polish.get("{team.path}/sites/pl/records")
    for i, reply in replies {
      expect saved.contains("batch{i}-1") == saved.contains("batch{i}-2")
      if reply.end is :status(200) { expect saved.contains("batch{i}-1") }
    }

    expect tasks.map_index(3, i => team.submit_pair(i).status()) == [200, 200, 200]
    expect team.polish.get("{team.path}/sites/pl/records").int_at("total") == 6
  })
}

test "an analyst gets the pooled table, which is finer without the coarse site" with scenarios {
  with_server(() => {
    Team { path, analyst, .. } = full_team("ann")
    both = analyst.get("{path}/pool?site=fr&site=pl&variable=crop&variable=size")
    expect both.int_at("records") == 6 and both.json_at("by_site") == `{"fr":4,"pl":2}`
    expect both.json_at("variables.0.categories.1")
      == `{"label":"Barley + Oats","reference":["barley","oats"],"codes":{"fr":["orge","avoine"],"pl":["2"]}}`
    expect both.json_at("variables.0.counts") == "[2,3,0]"
    expect both.text_at("variables.1.categories.1.label") == "2.5 to under 20 ha"
    expect both.json_at("variables.1.missing")
      == `{"refused":0,"dont_know":0,"not_applicable":0,"not_answered":1,"not_collected":2,"set_aside":0}`
    lines = [
      `{"answers":[0,0],"records":1,"by_site":{"fr":1}}`,
      `{"answers":[0,"not_collected"],"records":1,"by_site":{"pl":1}}`,
      `{"answers":[1,2],"records":2,"by_site":{"fr":2}}`,
      `{"answers":[1,"not_collected"],"records":1,"by_site":{"pl":1}}`,
      `{"answers":["refused","not_answered"],"records":1,"by_site":{"fr":1}}`,
    ]
    expect both.json_at("table") == "[{lines.join(",")}]"

    expect analyst.get("{path}/pool?site=fr&variable=crop").json_at("variables.0.counts")
      == "[1,1,1,0]"
  })
}

test "an analyst is shown which site's codes cost the most detail" with scenarios {
  with_server(() => {
    Team { path, analyst, .. } = full_team("ann")
    both = analyst.get("{path}/pool?site=fr&site=pl&variable=crop&variable=size")
    expect both.json_at("costliest") == `["pl"]`
    expect both.json_at("costs.0") == `{"site":"pl","gained_without":1,"merged_alone":1}`
    expect both.json_at("variables.0.costs.0.splits") == `[{"category":1,"into":2,"codes":["2"]}]`
    expect analyst.get("{path}/pool?site=fr&site=pl&variable=size").json_at("costliest") == "[]"
  })
}

test "a corrected code or a new order of categories applies to the saved records" with scenarios {
  with_server(() => {
    Team { path, coordinator, polish, analyst, .. } = full_team("ann")
    reordered =
      crop.replace(`"wheat":"Wheat","barley":"Barley"`, `"barley":"Barley","wheat":"Wheat"`)
    expect coordinator.put("{path}/variables/crop", reordered).status() == 204
    expect polish.put("{path}/sites/pl/codes/crop", polish_crops.replace(`,"oats"`, "")).status()
      == 204

    kill()
    start([])
    pooled = analyst.get("{path}/pool?site=fr&site=pl&variable=crop")
    expect pooled.text_at("variables.0.categories.0.label") == "Barley"
    expect pooled.json_at("variables.0.counts") == "[2,2,1,0]"
  })
}

test "a selection that's empty, repeated or unknown is refused" with scenarios {
  with_server(() => {
    Team { path, analyst, .. } = full_team("ann")
    eleven = List.filled_by(11, at => "&variable=v{at}").join("")
    for query in [
      "site=fr",
      "variable=crop",
      "site=fr&site=fr&variable=crop",
      "site=fr&variable=crop&variable=crop",
      "site=fr{eleven}",
    ] {
      expect analyst.get("{path}/pool?{query}").status() == 400
    }

    for query in ["site=xx&variable=crop", "site=fr&variable=xx"] {
      expect analyst.get("{path}/pool?{query}").status() == 404
    }
  })
}

test "a parameter that the pool doesn't have is refused by name" with scenarios {
  with_server(() => {
    Team { path, analyst, .. } = full_team("ann")
    for (query, name) in [
      ("site=fr&variable=crop&asdie=pl:crop:9", "asdie"),
      ("sites=fr&variable=crop", "sites"),
      ("site=fr&Site=pl&variable=crop", "Site"),
      ("site=fr&variable=crop&all", "all"),
      ("site=fr&variable=crop&a+b%3F=", "a b?"),
    ] {
      refused = analyst.get("{path}/pool?{query}")
      expect refused.status() == 400 and refused.text_at("field") == name
      expect refused.text_at("message").contains(name)
    }

    expect analyst.get("{path}/pool?%73ite=fr&&variable=crop&").int_at("records") == 4
  })
}

test "a site whose key begins with another's isn't pooled with it" with scenarios {
  with_server(() => {
    Team { path, coordinator, .. } = full_team("ann")
    expect coordinator.put("{path}/sites/f", `{"label":"Faroes"}`).status() == 204
    expect coordinator.get("{path}/pool?site=f&variable=crop").int_at("records") == 0
  })
}

// A plain model of two sites' crop codes and records. It has few values of each thing, so that
// generated actions often meet.
type Site = fr | pl
type Farm = a | b | c
type Answer = wheat | barley | oats | unsaid | blank

// Both codebooks have `wheat` and `barley`, but the coarse one's `barley` covers oats too.
type Book = fine | coarse

fn Book.codes(self) -> List<(Answer, Text)> {
  wheat = (Answer.wheat, copy `{"categories":["wheat"]}`)
  match self {
    :fine => [wheat, (:barley, `{"categories":["barley"]}`), (:oats, `{"categories":["oats"]}`)]
    :coarse => [
      wheat,
      (:barley, `{"categories":["barley","oats"]}`),
      (:unsaid, `{"missing":"refused"}`),
    ]
  }
}

fn can_say(book: Book?, answer: Answer) -> Bool {
  answer is :blank or (book is some(own) and own.codes().any(each => each.0 == answer))
}

fn Answer.as_json(self) -> Text {
  if self is :blank { "\{}" } else { "\{\"crop\":\"{@name}\"}" }
}

fn records_json(records: [(Farm, Answer)]) -> Text {
  "\{{records.map(((farm, answer)) => "\"{farm.name}\":{answer.as_json()}").join(",")}}"
}

data SiteModel { book: Book?, records: Map<Farm, Answer> = Map() }
type Action = describe(Site, Book?) | submit(Site, Map<Farm, Answer>) | remove(Site, Farm) | crash
type Actions = List<Action> where it.size <= 12

// Takes the action in both the server and the model, which says what the status has to be.
fn Team.act(self, action: Action, edit model: List<SiteModel>) {
  partners = [@french, @polish]
  match action {
    :describe(site, book) => {
      (partner, url) = (partners[Int(site)], "{@path}/sites/{site.name}/codes/crop")
      edit own = model[Int(site)]
      reply = if book is some(new) {
        partner.put(url, codebook(new.codes().map(((name, means)) => code(name.name, means))))
      } else {
        partner.delete(url)
      }

      strands_a_record = own.records.any((_, answer) => not can_say(book, answer))
      expect reply.status()
        == if strands_a_record { 409 } else if (book else own.book) is none { 404 } else { 204 }
      if not strands_a_record { own.book = book }
    }
    :submit(site, answers) => {
      edit own = model[Int(site)]
      body = "\{\"records\":{records_json(answers.map((farm, answer) => (farm, answer)))}}"
      reply = partners[Int(site)].post("{@path}/sites/{site.name}/records", body)
      is_good = not answers.is_empty() and answers.all((_, answer) => can_say(own.book, answer))
      expect reply.status() == if is_good { 200 } else { 400 }
      if not is_good { return }
      expect reply.int_at("replaced") == answers.count((farm, _) => own.records.has(farm))
      expect reply.int_at("added") == answers.count((farm, _) => not own.records.has(farm))
      for farm, answer in answers { own.records[farm] = answer }
    }
    :remove(site, farm) => {
      reply = partners[Int(site)].delete("{@path}/sites/{site.name}/records/{farm.name}")
      was_there = model[Int(site)].records.swap_remove(farm) is not none
      expect reply.status() == if was_there { 204 } else { 404 }
    }
    :crash => {
      kill()
      start([])
    }
  }
}

fn Team.expect_pool_of(self, sites: [Site], model: [SiteModel]) {
  query = sites.map(site => "&site={site.name}").join("")
  pooled = @analyst.get("{@path}/pool?variable=crop{query}")
  chosen = sites.map(site => model[Int(site)])
  [wheat, barley, oats, unsaid, blank] = Answer.all.map(
    answer => chosen.sum(own => own.records.values().count(each => each == answer))
  ) else panic("there are five answers")
  uncollected = chosen.filter(own => own.book is none).sum(own => own.records.size)

  expect pooled.json_at("variables.0.counts")
    == if chosen.any(own => own.book == :coarse) {
      "[{wheat},{barley + oats},0]"
    } else {
      "[{wheat},{barley},{oats},0]"
    }

  expect pooled.int_at("variables.0.missing.refused") == unsaid
  expect pooled.int_at("variables.0.missing.not_answered") == blank - uncollected
  expect pooled.int_at("variables.0.missing.not_collected") == uncollected
  expect pooled.int_at("records") == chosen.sum(own => own.records.size)
}

// The proofs would hold of a server that refused everything, so this also says what's accepted.
test "the server agrees with a plain model" (books: [Book; 2], actions: Actions) with scenarios {
  set_time_limit(5m)
  with_server(() => {
    team = new_team("ann")
    define_variables(team)
    var model = List.filled(2, SiteModel { book: none })
    for site in Site.all { team.act(:describe(site, books[Int(site)]), edit model) }
    for action in actions {
      team.act(action, edit model)
      team.expect_pool_of(Site.all, model)
      for site in Site.all {
        team.expect_pool_of([site], model)
        saved = Farm.all.filter_map(farm => (farm, try model[Int(site)].records.get(farm)))
        expect team.coordinator.get("{team.path}/sites/{site.name}/records").json_at("records")
          == records_json(saved)
      }
    }
  })
}

// A customer is one survey, with a person in each role.
fn set_up_customer(name: Str) -> Customer {
  team = full_team(name)
  Team { path, coordinator, french, analyst, .. } = team
  spare = team.add_person("{name}_spare", `{"role":"coordinator"}`)
  for (key, body) in [("crop", crop), ("size", size)] {
    named = body.replace(`"label":"`, "\"label\":\"{name}'s ")
    expect coordinator.put("{path}/variables/{key}", named).status() == 204
  }

  expect analyst.get("{path}/pool?site=fr&site=pl&variable=crop&variable=size").status() == 200
  expect coordinator.put("{path}/sites/pl/codes/size", french_sizes).status() == 204
  expect coordinator.delete("{path}/sites/pl/codes/size").status() == 204
  expect french.delete("{path}/sites/fr/records/f4").status() == 204
  for (part, body) in [("sites", `{"label":"Unused"}`), ("variables", size)] {
    expect coordinator.put("{path}/{part}/unused", body).status() == 204
    expect coordinator.delete("{path}/{part}/unused").status() == 204
  }

  Customer {
    people: [coordinator, french, analyst],
    leavers: [(spare, coordinator.new_request("DELETE", "{path}/people/{name}_spare", ""))],
    refused: [
      (analyst, "POST PUT DELETE /surveys/:survey/*"),
      (analyst, "GET /surveys/:survey/sites/:site/records"),
      (french, "PUT DELETE /surveys/:survey/sites/:site"),
      (french, "PUT DELETE /surveys/:survey/variables/:variable"),
    ],
  }
}

// This tries every route, and fails if one survey's people can see or change another's data.
test "each route keeps surveys apart" with scenarios {
  set_time_limit(5m)

  // Accounts belong to no survey, so a coordinator may add anyone to their own.
  access_test.run(with_server, set_up_customer, [
    :shared_input("PUT /surveys/:survey/people/:name", "name"),
  ])
}

// The requests that the access test can't make up, since their parts have to agree with each other:
// a pool of two variables or with codes set aside, each case of a code's meaning, and each kind of
// variable.
const intricate_requests: List<(Text, Text, Text)> = [
  ("GET", "/pool?site=fr&site=pl&variable=crop&variable=size", ""),
  ("GET", "/pool?site=fr&site=pl&variable=crop&aside=pl:crop:2&aside=fr:size", ""),
  ("GET", "/pool?site=fr&site=pl&variable=crop&rare=100", ""),
  ("PUT", "/variables/land", crop),
  ("PUT", "/variables/herd", size),
  ("PUT", "/variables/crop", crop.replace("Main crop", "Crop")),
  ("PUT", "/variables/size", size.replace("Farm size", "Size")),
  ("PUT", "/sites/fr/codes/crop", french_crops.replace(`["oats"]`, `["oats","vines"]`)),
  ("PUT", "/sites/pl/codes/size", codebook([band("x", from: 1.0, below: 3.0)])),
  ("PUT", "/sites/pl/codes/size", codebook([missing("x", "dont_know")])),
]

fn send(client: TestClient, method: Str, path: Str, body: Str) -> Reply {
  match method {
    "GET" => client.get(path)
    "PUT" => client.put(path, body)
    "POST" => client.post(path, body)
    "DELETE" => client.delete(path)
    else => panic("the API has no other method")
  }
}

// What the coordinator sees of everything that those requests could change.
fn Team.codebook(self) -> List<Text> {
  paths = ["/variables", "/sites/fr/codes/crop", "/sites/pl/codes/size"]
  paths.map(path => @coordinator.get("{@path}{path}").body)
}

test "another survey's people are refused the requests that the access test can't make up"
    with scenarios {
  with_server(() => {
    (team, other) = (full_team("ann"), full_team("bo"))
    leaver = team.add_person("leaver", `{"role":"coordinator"}`)
    expect team.coordinator.delete("{team.path}/people/leaver").status() == 204

    // Bo coordinates his own survey, and that gives him no more than an analyst's rights in Ann's.
    expect team.coordinator.put("{team.path}/people/bo", `{"role":"analyst"}`).status() == 204
    boss = other.add_person("boss", `{"role":"coordinator"}`)
    untouched = other.codebook()
    for (method, path, body) in intricate_requests {
      (before, url) = (team.codebook(), "{team.path}{path}")
      for outsider in [boss, other.french, other.polish, other.analyst, leaver] {
        refused = send(outsider, method, url, body)
        expect refused.status() == 404
        expect refused.body == send(outsider, method, "/surveys/unknown{path}", body).body
      }

      is_read = method == "GET"
      expect send(anonymous(), method, url, body).status() == 401
      expect send(other.coordinator, method, url, body).status() == if is_read { 200 } else { 403 }
      expect team.codebook() == before

      // The request itself is a good one, and only reaches the survey that it names.
      expect send(team.coordinator, method, url, body).status() == if is_read { 200 } else { 204 }
      expect (team.codebook() == before) == is_read
      expect other.codebook() == untouched
    }
  })
}

// This sends thousands of generated requests, and fails if one breaks a rule in state.stet, causes
// a panic or gets a 500.
test "no sequence of requests breaks a rule" (seed: request_search.Seed) with scenarios {
  set_time_limit(5m)
  request_search.run(with_server, seed, set_up_customer)
}

// This runs twice, with the site and its record and without them, and fails if an outsider sees any
// difference. It tries every word of the scene in every input, so the scene has to be small.
test "nobody outside a survey can tell that it has a site or a record" with scenarios {
  set_time_limit(5m)
  two_worlds.run(with_server, worlds => {
    (ann, bo) = (sign_up("ann"), sign_up("bo"))
    path = new_survey(ann)
    _ = worlds.secretly(owner: ann, outsiders: [bo, anonymous()], () => {
      expect ann.put("{path}/sites/fr", `{"label":"France"}`).status() == 204
      ann.post("{path}/sites/fr/records", `{"records":{"a":{}}}`)
    })

    worlds.also_get(["{path}/pool?site=fr&variable=crop"])
  })
}

// That scene has no variable or codes, so here an outsider names ones that exist and ones that
// don't.
test "an outsider is answered as if there were no such survey, whatever they name" with scenarios {
  with_server(() => {
    (team, eve) = (full_team("ann"), sign_up("eve"))
    var requests: List<(Text, Text, Text)> = [("GET", "", ""), ("GET", "/variables", "")]
    for name in ["ann", "ann_fr", "eve", "nobody"] {
      for method in ["PUT", "DELETE"] {
        requests.push((method, "/people/{name}", `{"role":"partner","site":"fr"}`))
      }
    }

    for site in ["fr", "pl", "xx"] {
      for method in ["PUT", "DELETE"] { requests.push((method, "/sites/{site}", `{"label":"A"}`)) }
      for method in ["GET", "POST"] {
        requests.push((method, "/sites/{site}/records", batch(french_records)))
      }

      requests.push(("DELETE", "/sites/{site}/records/f3", ""))
      for variable in ["crop", "size", "herd"] {
        requests.push(("GET", "/pool?site={site}&variable={variable}", ""))
        for rare in ["3", "-1"] {
          requests.push(("GET", "/pool?site={site}&variable={variable}&rare={rare}", ""))
        }

        for ending in ["", ":", ":1", ":8"] {
          requests.push(("GET", "/pool?site=fr&variable=crop&aside={site}:{variable}{ending}", ""))
        }

        for method in ["GET", "PUT", "DELETE"] {
          requests.push((method, "/variables/{variable}", size))
          requests.push((method, "/sites/{site}/codes/{variable}", french_sizes))
        }
      }
    }

    for (method, path, body) in requests {
      refused = send(eve, method, "{team.path}{path}", body)
      expect refused.status() == 404
      expect refused.body == send(eve, method, "/surveys/unknown{path}", body).body
    }
  })
}

test "an outsider's malformed request gets the same 400 as for no survey" with scenarios {
  with_server(() => {
    (team, eve) = (full_team("ann"), sign_up("eve"))
    for (method, path, body) in [
      ("GET", "/pool?site=.fr&variable=crop", ""),
      ("PUT", "/people/eve", `{"role":"king"}`),
    ] {
      refused = send(eve, method, "{team.path}{path}", body)
      expect refused.status() == 400
      expect refused.body == send(eve, method, "/surveys/unknown{path}", body).body
    }
  })
}

// The site has one record in both worlds, under different ids. The scene has no variable, since
// every word of a pooled table would be tried in every input, so the next test covers that route.
test "an analyst or another site's partner can't tell what a site's record ids are" with scenarios {
  set_time_limit(5m)
  role = each(`{"role":"analyst"}`, `{"role":"partner","site":"pl"}`)
  two_worlds.run(with_server, worlds => {
    (ann, bo) = (sign_up("ann"), sign_up("bo"))
    path = new_survey(ann)
    for site in ["fr", "pl"] {
      expect ann.put("{path}/sites/{site}", `{"label":"Farms"}`).status() == 204
    }

    expect ann.put("{path}/people/bo", role).status() == 204
    (french, polish) = ("{path}/sites/fr/records", "{path}/sites/pl/records")
    _ = worlds.secretly_either(
      owner: ann,
      outsiders: [bo],
      () => ann.post(french, `{"records":{"a":{}}}`),
      () => ann.post(french, `{"records":{"b":{}}}`),
    )

    // Bo guesses the id that the first world has, at that site and at the other.
    for records in [french, polish] {
      _ = bo.delete("{records}/a")
      _ = bo.post(records, `{"records":{"a":{}}}`)
    }

    _ = bo.delete("{path}/sites/fr")
  })
}

test "the pooled table is the same whatever the records' ids are, and their order" with scenarios {
  with_server(() => {
    Team { path, french, analyst, .. } = full_team("ann")
    pool = "{path}/pool?site=fr&site=pl&variable=crop&variable=size"
    before = analyst.get(pool)
    var renamed = batch(french_records)
    for n in 1..=4 {
      expect french.delete("{path}/sites/fr/records/f{n}").status() == 204
      renamed = renamed.replace("\"f{n}\"", "\"farm-{9 - n}\"")
    }

    expect french.post("{path}/sites/fr/records", renamed).int_at("added") == 4
    expect before.int_at("records") == 6 and analyst.get(pool).body == before.body
  })
}
