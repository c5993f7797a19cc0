// These tests try every route of the real server, and find a new one by themselves. The tests of
// each rule are beside the module that keeps it.
import server/access_test { Customer }
import server/request_search
import server/scenarios
import ./farm_survey { crop, french_sizes, full_team, size }
import ./teams { Team, with_server }

with scenarios

// A customer is one survey, with a person in each role.
fn set_up_customer(name: Str) -> Customer {
  team = full_team(name)
  Team { path, coordinator, french, analyst, .. } = team
  spare = team.add_person("{name}_spare", `{"role":"coordinator"}`)
  for (key, body) in [("crop", crop), ("size", size)] {
    named = body.replace(`"label":"`, "\"label\":\"{name}'s ")
    expect coordinator.put("{path}/variables/{key}", named).status() == 204
  }

  expect analyst.get("{path}/pool?site=fr&site=pl&variable=crop&variable=size").status() == 200
  expect coordinator.put("{path}/sites/pl/codes/size", french_sizes).status() == 204
  expect coordinator.delete("{path}/sites/pl/codes/size").status() == 204
  expect french.delete("{path}/sites/fr/records/f4").status() == 204
  for (part, body) in [("sites", `{"label":"Unused"}`), ("variables", size)] {
    expect coordinator.put("{path}/{part}/unused", body).status() == 204
    expect coordinator.delete("{path}/{part}/unused").status() == 204
  }

  Customer {
    people: [coordinator, french, analyst],
    leavers: [(spare, coordinator.new_request("DELETE", "{path}/people/{name}_spare", ""))],
    refused: [
      (analyst, "POST PUT DELETE /surveys/:survey/*"),
      (analyst, "GET /surveys/:survey/sites/:site/records"),
      (french, "PUT DELETE /surveys/:survey/sites/:site"),
      (french, "PUT DELETE /surveys/:survey/variables/:variable"),
    ],
  }
}

// This tries every route, and fails if one survey's people can see or change another's data.
test "each route keeps surveys apart" {
  set_time_limit(5m)

  // Accounts belong to no survey, so a coordinator may add anyone to their own.
  access_test.run(with_server, set_up_customer, [
    :shared_input("PUT /surveys/:survey/people/:name", "name"),
  ])
}

// This sends thousands of generated requests, and fails if one breaks a rule in state.stet, causes
// a panic or gets a 500.
test "no sequence of requests breaks a rule" (seed: request_search.Seed) {
  set_time_limit(5m)
  request_search.run(with_server, seed, set_up_customer)
}
