// Sets up a survey and its people on the real server, which runs on a simulated network, disk and
// clock. bodies.tests writes the JSON that these helpers take.
import json
import server/scenarios { Reply, TestClient, anonymous, as_user }
import ./bodies { batch }
import ./main

pub fn with_server(scene: fn()) { scenarios.run(main.main, scene) }

// Runs a scene with Ann's team.
pub fn with_team(scene: fn(Team)) { with_server(() => scene(new_team("ann"))) }

// ### People

pub const as_coordinator = `{"role":"coordinator"}`
pub const as_analyst = `{"role":"analyst"}`

pub fn as_partner(site: Str) -> Text {
  json.object().put("role", "partner").put("site", site).finish()
}

pub fn login_form(name: Str) -> Text { "name={name}&password={name}+password" }
pub fn log_in(name: Str) -> Reply { anonymous().post("/login", login_form(name), :form) }

pub fn sign_up(name: Str) -> TestClient {
  as_user(name).with_login(anonymous().post("/join", login_form(name), :form))
}

// Returns the path where the survey's routes begin.
pub fn new_survey(founder: TestClient, title: Str = "Farms") -> Text {
  "/surveys/{founder.post("/surveys", json.object().put("title", title).finish()).text_at("id")}"
}

// A survey with the sites fr and pl, a partner at each, a coordinator and an analyst.
pub data Team {
  path: Text,
  coordinator: TestClient,
  french: TestClient,
  polish: TestClient,
  analyst: TestClient,
}

// If the coordinator's `name` is ann, the others are ann_fr, ann_pl and ann_analyst.
pub fn new_team(name: Str) -> Team {
  coordinator = sign_up(name)
  var team = Team {
    path: new_survey(coordinator, "{name}'s farms"),
    coordinator,
    french: anonymous(),
    polish: anonymous(),
    analyst: anonymous(),
  }

  for site in ["fr", "pl"] { team.add_site(site, "{name}'s {site}") }
  team.french = team.add_person("{name}_fr", as_partner("fr"))
  team.polish = team.add_person("{name}_pl", as_partner("pl"))
  team.analyst = team.add_person("{name}_analyst", as_analyst)
  team
}

pub fn Team.add_person(self, name: Str, role: Str) -> TestClient {
  person = sign_up(name)
  expect @coordinator.put("{@path}/people/{name}", role).status() == 204
  person
}

// ### Sites, variables, codes and records

pub fn Team.add_site(self, site: Str, label: Str = "A site") {
  body = json.object().put("label", label).finish()
  expect @coordinator.put("{@path}/sites/{site}", body).status() == 204
}

pub fn Team.define(self, variable: Str, body: Str) {
  expect @coordinator.put("{@path}/variables/{variable}", body).status() == 204
}

// The site's partner, or the coordinator if it has none.
pub fn Team.worker_at(self, site: Str) -> TestClient {
  match site {
    "fr" => @french
    "pl" => @polish
    else => @coordinator
  }
}

pub fn Team.describe(self, site: Str, variable: Str, codebook: Str) {
  expect @worker_at(site).put("{@path}/sites/{site}/codes/{variable}", codebook).status() == 204
}

// Each of the records has to be new.
pub fn Team.submit(self, site: Str, records: [Text]) {
  reply = @worker_at(site).post("{@path}/sites/{site}/records", batch(records))
  expect reply.int_at("added") == records.size
}

// ### The pool

pub fn Team.pool(self, query: Str, sites: Str = "site=fr&site=pl&site=uk") -> Reply {
  @analyst.get("{@path}/pool?{sites}&{query}")
}

// These read the reply's first variable.
pub fn shown(reply: Reply, field: Str) -> Text { reply.json_at("variables.0.{field}") }

pub fn labels(reply: Reply) -> List<Text> {
  count = Size(reply.int_at("variables.0.categories.size"))
  List.filled_by(count, at => reply.text_at("variables.0.categories.{at}.label"))
}
