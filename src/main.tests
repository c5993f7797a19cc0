// These tests run the real server on a simulated network, disk and clock.
import server/access_test { Customer }
import server/request_search
import server/scenarios { TestClient, anonymous, as_user }

fn with_server(scenario: fn()) { scenarios.run(main, scenario) }

fn sign_up(name: Str) -> TestClient {
  as_user(name).with_login(anonymous().post("/join", "name={name}&password={name}+password", :form))
}

test "a member starts a survey, and a guest can't" with scenarios {
  with_server(() => {
    expect sign_up("ann").post("/surveys", `{"title":"Farms"}`).text_at("title") == "Farms"
    expect anonymous().post("/surveys", `{"title":"Farms"}`).status() == 401
  })
}

// A customer is one survey, with a person in each role.
fn set_up_customer(name: Str) -> Customer {
  coordinator = sign_up(name)
  expect coordinator.post("/surveys", "\{\"title\":\"{name}'s farms\"}").status() == 201
  Customer { people: [coordinator] }
}

// This tries every route, and fails if one survey's people can see or change another's data.
test "each route keeps surveys apart" with scenarios {
  set_time_limit(5m)
  access_test.run(with_server, set_up_customer)
}

// This sends thousands of generated requests, and fails if one breaks a rule in state.stet, causes
// a panic or gets a 500.
test "no sequence of requests breaks a rule" (seed: request_search.Seed) with scenarios {
  request_search.run(with_server, seed, set_up_customer)
}
