// Tests of the pool's route. asides.tests and rare_requests.tests try setting codes aside,
// and pool_query.tests has the refusals.
import server/scenarios { kill, start }
import ./farm_survey { crop, full_team, polish_crops }
import ./teams { Team, with_server }

with scenarios

test "an analyst gets the pooled table, which is finer without the coarse site" {
  with_server(() => {
    Team { path, analyst, .. } = full_team("ann")
    both = analyst.get("{path}/pool?site=fr&site=pl&variable=crop&variable=size")
    expect both.int_at("records") == 6 and both.json_at("by_site") == `{"fr":4,"pl":2}`
    expect both.json_at("variables.0.categories.1")
      == `{"label":"Barley + Oats","reference":["barley","oats"],"codes":{"fr":["orge","avoine"],"pl":["2"]}}`
    expect both.json_at("variables.0.counts") == "[2,3,0]"
    expect both.text_at("variables.1.categories.1.label") == "2.5 to under 20 ha"
    expect both.json_at("variables.1.missing")
      == `{"refused":0,"dont_know":0,"not_applicable":0,"not_answered":1,"not_collected":2,"set_aside":0}`
    lines = [
      `{"answers":[0,0],"records":1,"by_site":{"fr":1}}`,
      `{"answers":[0,"not_collected"],"records":1,"by_site":{"pl":1}}`,
      `{"answers":[1,2],"records":2,"by_site":{"fr":2}}`,
      `{"answers":[1,"not_collected"],"records":1,"by_site":{"pl":1}}`,
      `{"answers":["refused","not_answered"],"records":1,"by_site":{"fr":1}}`,
    ]
    expect both.json_at("table") == "[{lines.join(",")}]"

    expect analyst.get("{path}/pool?site=fr&variable=crop").json_at("variables.0.counts")
      == "[1,1,1,0]"
  })
}

test "an analyst is shown which site's codes cost the most detail" {
  with_server(() => {
    Team { path, analyst, .. } = full_team("ann")
    both = analyst.get("{path}/pool?site=fr&site=pl&variable=crop&variable=size")
    expect both.json_at("costliest") == `["pl"]`
    expect both.json_at("costs.0") == `{"site":"pl","gained_without":1,"merged_alone":1}`
    expect both.json_at("variables.0.costs.0.splits") == `[{"category":1,"into":2,"codes":["2"]}]`
    expect analyst.get("{path}/pool?site=fr&site=pl&variable=size").json_at("costliest") == "[]"
  })
}

test "a corrected code or a new order of categories applies to the saved records" {
  with_server(() => {
    Team { path, coordinator, polish, analyst, .. } = full_team("ann")
    reordered =
      crop.replace(`"wheat":"Wheat","barley":"Barley"`, `"barley":"Barley","wheat":"Wheat"`)
    expect coordinator.put("{path}/variables/crop", reordered).status() == 204
    expect polish.put("{path}/sites/pl/codes/crop", polish_crops.replace(`,"oats"`, "")).status()
      == 204

    kill()
    start([])
    pooled = analyst.get("{path}/pool?site=fr&site=pl&variable=crop")
    expect pooled.text_at("variables.0.categories.0.label") == "Barley"
    expect pooled.json_at("variables.0.counts") == "[2,2,1,0]"
  })
}

test "a site whose key begins with another's isn't pooled with it" {
  with_server(() => {
    Team { path, coordinator, .. } = full_team("ann")
    expect coordinator.put("{path}/sites/f", `{"label":"Faroes"}`).status() == 204
    expect coordinator.get("{path}/pool?site=f&variable=crop").int_at("records") == 0
  })
}
