// Tests of starting a survey, and of its people and sites.
import server/members
import server/rules
import server/scenarios { anonymous, as_user }
import ./main
import ./teams { Team, new_survey, new_team, sign_up, with_server }

with scenarios

test "a member starts a survey, and a guest can't" {
  with_server(() => {
    expect sign_up("ann").post("/surveys", `{"title":"Farms"}`).text_at("title") == "Farms"
    expect anonymous().post("/surveys", `{"title":"Farms"}`).status() == 401
  })
}

test "a survey is shown to its people, and to nobody else" {
  with_server(() => {
    (team, eve) = (new_team("ann"), sign_up("eve"))
    shown = team.analyst.get(team.path)
    expect shown.text_at("sites.pl") == "ann's pl"
    expect shown.json_at("people.ann_fr") == `{"role":"partner","site":"fr"}`
    expect team.french.get("/surveys").text_at("surveys.0.title") == "ann's farms"
    expect eve.get(team.path).status() == 404 and eve.get("/surveys").int_at("surveys.size") == 0
  })
}

test "anyone but the last coordinator may leave, and only a coordinator removes others" {
  with_server(() => {
    Team { path, coordinator, french, analyst, .. } = new_team("ann")
    expect french.delete("{path}/people/ann_analyst").status() == 403
    expect french.put("{path}/people/ann_fr", `{"role":"coordinator"}`).status() == 403
    expect french.delete("{path}/people/ann_fr").status() == 204
    expect french.get(path).status() == 404

    expect coordinator.delete("{path}/people/ann").status() == 409
    expect coordinator.put("{path}/people/ann", `{"role":"analyst"}`).status() == 409
    expect coordinator.put("{path}/people/ann_analyst", `{"role":"coordinator"}`).status() == 204
    expect analyst.delete("{path}/people/ann").status() == 204
  })
}

// These mean something in an address, a URL or an id, or have another case.
const name_marks = "@.-_+ /\\%?#;:&=~'Éß"
type MarkAt = Int where 0 <= it < name_marks.char_count()
type Marks = List<MarkAt> where it.size <= 3

test "whoever can sign up can be given a role by that name, and lose it" (marks: Marks) {
  name = "m{marks.map(at => "{name_marks.char_list()[at]}").join("x")}org"
  with_server(() => {
    login = json.object().put("name", name).put("password", "a long password").finish()
    joined = anonymous().post("/join", login)
    if joined.status() != 200 {
      expect joined.status() == 400 and joined.text_at("error") == "bad_name"
      expect marks.any(at => name_marks.char_list()[at] is '@' | '/')
      return
    }

    (person, ann) = (as_user("person").with_login(joined), sign_up("ann"))
    path = new_survey(ann)
    place = "{path}/people/{name.percent_encode()}"
    for remover in [ann, person] {
      expect ann.put(place, `{"role":"analyst"}`).status() == 204
      expect person.get(path).status() == 200
      expect remover.delete(place).status() == 204
      expect person.get(path).status() == 404
    }
  })
}

test "a sign-up with an email address is refused, since nobody checks whose it is" {
  with_server(() => {
    form = "name=marie@example.org&password=marie+password"
    refused = anonymous().post("/join", form, :form)
    expect refused.status() == 400 and refused.text_at("error") == "bad_name"
    expect anonymous().post("/login", form, :form).status() == 401
  })
}

// Saves an account such as sign-up made when it took email addresses.
fn add_older_account() {
  with saved_state.Store = database.open() {
    password = members.hash_password("marie password", database)
    database.change(rules.no_caller(), (_, tx) => {
      _ = members.add_account(edit tx, "marie@example.org", password, database)
    })
  }
}

fn main_with_older_account() -> u8 {
  add_older_account() catch _ { return 1 }
  main.main()
}

test "an older account with an email address can lose its access, and can't be given any" {
  scenarios.run(main_with_older_account, () => {
    login = anonymous().post("/login", "name=marie@example.org&password=marie+password", :form)
    (marie, ann) = (as_user("marie").with_login(login), sign_up("ann"))
    path = new_survey(marie)
    expect marie.put("{path}/people/ann", `{"role":"coordinator"}`).status() == 204

    place = "{path}/people/marie@example.org"
    expect ann.put(place, `{"role":"analyst"}`).status() == 204
    expect marie.put("{path}/sites/fr", `{"label":"France"}`).status() == 403
    expect (if each(true, false) { ann } else { marie }).delete(place).status() == 204
    expect marie.get(path).status() == 404

    expect ann.put(place, `{"role":"analyst"}`).status() == 404
    expect marie.get(path).status() == 404
  })
}

test "a partner always belongs to a site that exists" {
  with_server(() => {
    Team { path, coordinator, .. } = new_team("ann")
    expect coordinator.put("{path}/people/ann_fr", `{"role":"partner","site":"xx"}`).status() == 409
    expect coordinator.delete("{path}/sites/fr").status() == 409
    expect coordinator.delete("{path}/people/ann_fr").status() == 204
    expect coordinator.delete("{path}/sites/fr").status() == 204
    expect coordinator.delete("{path}/sites/fr").status() == 404
  })
}
