// Tests of submitting, listing and removing records.
import tasks
import server/scenarios { Reply, kill, start }
import ./bodies { batch, blanks, record }
import ./farm_survey { define_codes, french_records, full_team, polish_records }
import ./rotation_survey { with_rotation }
import ./teams { Team, new_team, with_server }

with scenarios

test "a site submits, corrects and deletes its records, and others can't even read them" {
  with_server(() => {
    Team { path, french, polish, analyst, .. } = full_team("ann")
    records = "{path}/sites/fr/records"
    expect french.post(records, `{"records":{"f1":{"crop":"orge"},"f5":{}}}`).body
      == `{"added":1,"replaced":1}`
    expect french.delete("{records}/f2").status() == 204
      and french.delete("{records}/f2").status() == 404
    for other in [polish, analyst] {
      expect other.get(records).status() == 403 and other.delete("{records}/f1").status() == 403
      expect other.post(records, batch(french_records)).status() == 403
    }

    kill()
    start([])
    expect french.get(records).body
      == `{"total":4,"records":{"f1":{"crop":"orge"},"f3":{"crop":"avoine","size":"L"},"f4":{"crop":"-9"},"f5":{}}}`
  })
}

test "a site's records come in pages" {
  with_server(() => {
    Team { path, polish, .. } = full_team("ann")
    records = "{path}/sites/pl/records"
    expect polish.post(records, blanks(200)).int_at("added") == 200
    first = polish.get(records)
    expect first.int_at("total") == 202 and not first.contains(`"f1"`)
    expect polish.get("{records}?from={first.text_at("next")}").body
      == batch(polish_records).replace(`{"records"`, `{"total":202,"records"`)
  })
}

test "a cursor from one site's list shows nothing of it in another's" {
  with_server(() => {
    Team { path, french, polish, .. } = full_team("ann")
    (theirs, own) = ("{path}/sites/fr/records", "{path}/sites/pl/records")
    expect french.post(theirs, blanks(200)).int_at("added") == 200
    cursor = french.get(theirs).text_at("next")
    expect polish.get("{own}?from={cursor}").body == polish.get(own).body
    expect polish.get("{theirs}?from={cursor}").status() == 403
  })
}

test "a from that isn't one of the list's own cursors gives the first page" {
  with_server(() => {
    Team { path, coordinator, .. } = full_team("ann")
    (own, theirs) = ("{path}/sites/fr/records", "{path}/sites/pl/records")
    expect coordinator.post(theirs, blanks(200)).status() == 200
    for list in [own, "/surveys"] {
      for from in ["f2", "%21", "0", coordinator.get(theirs).text_at("next")] {
        expect coordinator.get("{list}?from={from}").body == coordinator.get(list).body
      }
    }
  })
}

test "someone who was removed gets the first reply to a repeat, and nothing is saved" {
  with_server(() => {
    Team { path, coordinator, french, .. } = full_team("ann")
    (records, body) = ("{path}/sites/fr/records", batch([record("f5")]))
    keyed = french.with_header("idempotency-key", "the first batch")
    first = keyed.post(records, body)
    expect coordinator.delete("{records}/f5").status() == 204
    expect coordinator.delete("{path}/people/ann_fr").status() == 204

    expect keyed.post(records, body).body == first.body
    expect french.post(records, body).status() == 404
    expect coordinator.get(records).int_at("total") == 4
  })
}

test "a site can't be removed while it has a record, even one with no answers" {
  with_server(() => {
    Team { path, coordinator, .. } = new_team("ann")
    expect coordinator.put("{path}/sites/de", `{"label":"Germany"}`).status() == 204
    expect coordinator.post("{path}/sites/de/records", `{"records":{"a":{}}}`).status() == 200
    expect coordinator.delete("{path}/sites/de").status() == 409
  })
}

test "a batch has 1 to 1,000 records" {
  with_rotation(team => {
    records = "{team.path}/sites/fr/records"
    for count in [Size(1_001), 0] {
      expect team.french.post(records, blanks(count)).status() == 400
    }

    expect team.french.get(records).int_at("total") == 1
    expect team.french.post(records, blanks(1_000)).body == `{"added":1000,"replaced":0}`
  })
}

test "a batch with an unknown code or a repeated id saves nothing" {
  with_server(() => {
    Team { path, polish, .. } = full_team("ann")
    records = "{path}/sites/pl/records"
    expect polish.post(records, `{"records":{"a":{"crop":"1"},"b":{"crop":"blé"}}}`)
        .text_at("field")
      == "records.b.crop"
    expect polish.post(records, `{"records":{"a":{"size":"S"}}}`).text_at("field")
      == "records.a.size"
    expect polish.post(records, `{"records":{"a":{"crop":"1"},"a":{"crop":"2"}}}`).status() == 400
    expect polish.get(records).int_at("total") == 2
  })
}

fn Team.submit_pair(self, i: Int) -> Reply {
  @polish.post("{@path}/sites/pl/records", batch(polish_records).replace(`"f`, "\"batch{i}-"))
}

// This runs many times, each with a different crash, power loss or disk fault.
test "whatever fails, a batch is saved whole or not at all, and a retry counts nothing twice" {
  set_time_limit(5m)
  with_server(() => {
    team = new_team("ann")
    define_codes(team)
    replies = simulate(() => tasks.map_index(3, i => team.submit_pair(i)))

    saved = team.polish.get("{team.path}/sites/pl/records")
    for i, reply in replies {
      expect saved.contains("batch{i}-1") == saved.contains("batch{i}-2")
      if reply.end is :status(200) { expect saved.contains("batch{i}-1") }
    }

    expect tasks.map_index(3, i => team.submit_pair(i).status()) == [200, 200, 200]
    expect team.polish.get("{team.path}/sites/pl/records").int_at("total") == 6
  })
}
