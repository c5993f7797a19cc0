// Runs the real server on a survey of crops and sizes, for tests of the pool's parameters.
import server/scenarios { Reply, TestClient, anonymous, as_user }
import ./bodies { crop_variable, size_variable }
import ./main

const crop = crop_variable(["wheat", "barley", "oats", "potato"])

pub fn sign_up(name: Str) -> TestClient {
  as_user(name).with_login(anonymous().post("/join", "name={name}&password={name}+password", :form))
}

pub data Farms { path: Text, coordinator: TestClient, analyst: TestClient }

// `codebooks` has each path under /sites with its codes, and `records` has each site with its
// batch.
pub fn with_survey(codebooks: [(Text, Text)], records: [(Text, Text)], scene: fn(Farms)) {
  scenarios.run(main.main, () => {
    (ann, analyst) = (sign_up("ann"), sign_up("bo"))
    path = "/surveys/{ann.post("/surveys", `{"title":"Farms"}`).text_at("id")}"
    expect ann.put("{path}/people/bo", `{"role":"analyst"}`).status() == 204
    expect ann.put("{path}/variables/crop", crop).status() == 204
    expect ann.put("{path}/variables/size", size_variable).status() == 204
    for (site, _) in records {
      expect ann.put("{path}/sites/{site}", `{"label":"A site"}`).status() == 204
    }

    for (place, codes) in codebooks {
      expect ann.put("{path}/sites/{place}", codes).status() == 204
    }

    for (site, batch) in records {
      if batch == bodies.batch([]) { continue }  // A site may have no records, but a batch may not.
      expect ann.post("{path}/sites/{site}/records", batch).status() == 200
    }

    scene(Farms { path, coordinator: ann, analyst })
  })
}

pub fn Farms.pool(self, query: Str, sites: Str = "site=fr&site=pl&site=uk") -> Reply {
  @analyst.get("{@path}/pool?{sites}&{query}")
}

// These read the reply's first variable.
pub fn shown(reply: Reply, field: Str) -> Text { reply.json_at("variables.0.{field}") }

pub fn labels(reply: Reply) -> List<Text> {
  count = Size(reply.int_at("variables.0.categories.size"))
  List.filled_by(count, at => reply.text_at("variables.0.categories.{at}.label"))
}
