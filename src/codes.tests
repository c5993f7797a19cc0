// Tests of describing and removing a site's codes.
import tasks
import server/scenarios
import ./bodies { batch, code, codebook, covering }
import ./farm_survey {
  define_codes, define_variables, french_crops, full_team, polish_crops, polish_records,
}
import ./rotation_survey { polish_codes, with_rotation }
import ./teams { Team, new_team, with_server }

with scenarios

test "a site describes its own codes, and the others can only read them" {
  with_server(() => {
    team = new_team("ann")
    define_codes(team)
    codes = "{team.path}/sites/fr/codes/crop"
    expect team.analyst.get(codes).body == french_crops
    for other in [team.polish, team.analyst] {
      expect other.put(codes, polish_crops).status() == 403 and other.delete(codes).status() == 403
    }

    expect team.french.delete(codes).status() == 204 and team.analyst.get(codes).status() == 404
  })
}

test "a code that doesn't fit its variable is refused" {
  with_server(() => {
    team = new_team("ann")
    define_variables(team)
    for (variable, means) in [
      ("crop", `{"categories":["wheat","rice"]}`),
      ("crop", `{"categories":[]}`),
      ("crop", `{"band":{"from":1}}`),
      ("crop", `{"missing":"not_collected"}`),
      ("size", `{"categories":["wheat"]}`),
      ("size", `{"band":{"from":5,"below":5}}`),
      ("size", `{"band":{"from":0.0000001}}`),
      ("size", `{"band":{"below":1000000000001}}`),
    ] {
      body = codebook([code("x", means)])
      reply = team.french.put("{team.path}/sites/fr/codes/{variable}", body)
      expect reply.status() == 400 and reply.text_at("field").starts_with("codes.x.means")
    }
  })
}

test "a code has at most 64 bytes" {
  with_rotation(team => {
    for (letters, status) in [(32, 204), (33, 400)] {
      body = codebook(polish_codes + [covering("é".repeat(letters), ["wheat"])])
      expect team.polish.put("{team.path}/sites/pl/codes/crop", body).status() == status
    }
  })
}

test "a code can't be removed while a record uses it" {
  with_server(() => {
    Team { path, polish, .. } = full_team("ann")
    (codes, renamed) = ("{path}/sites/pl/codes/crop", polish_crops.replace(`"2"`, `"3"`))
    expect polish.put(codes, renamed).status() == 409 and polish.delete(codes).status() == 409
    expect polish.delete("{path}/sites/pl/records/f2").status() == 204
    expect polish.put(codes, renamed).status() == 204
  })
}

// `simulate` runs this many times, with the server's tasks in different orders.
test "when a code is removed just as a record uses it, only one of them succeeds" {
  with_server(() => {
    team = new_team("ann")
    define_codes(team)
    statuses = simulate(only: [], () => tasks.map_index(2, i => {
      if i == 0 {
        return team.coordinator.delete("{team.path}/sites/pl/codes/crop").status()
      }

      team.polish.post("{team.path}/sites/pl/records", batch(polish_records)).status()
    }))

    expect statuses == [204, 400] or statuses == [409, 200]
  })
}
