// Tests of defining, editing and removing variables.
import server/scenarios
import ./farm_survey { crop, define_codes, define_variables, size }
import ./teams { Team, new_team, with_server }

with scenarios

test "a coordinator defines variables, and the others can read them" {
  with_server(() => {
    team = new_team("ann")
    Team { path, coordinator, french, .. } = team
    define_variables(team)
    expect french.get("{path}/variables").json_at("variables")
      == `{"crop":"Main crop","size":"Farm size"}`
    expect french.get("{path}/variables/crop").body == crop
    expect french.put("{path}/variables/land", crop).status() == 403

    for categories in ["\{}", `{"a":"A","a":"B"}`, `{"a b":"A"}`] {
      body = "\{\"kind\":\"categorical\",\"label\":\"Land\",\"categories\":{categories}}"
      expect coordinator.put("{path}/variables/land", body).status() == 400
    }

    expect coordinator.delete("{path}/variables/size").status() == 204
    expect french.get("{path}/variables/size").status() == 404
  })
}

test "a coordinator can't take away what a site's codes rest on" {
  with_server(() => {
    team = new_team("ann")
    Team { path, coordinator, .. } = team
    define_codes(team)
    refused = coordinator.put("{path}/variables/crop", crop.replace(`"oats"`, `"rye"`))
    expect refused.status() == 409 and refused.text_at("field") == "sites.fr.codes.avoine"
    expect coordinator.put("{path}/variables/size", size.replace(`"ha"`, `"acres"`)).status() == 409
    expect coordinator.put("{path}/variables/size", crop).status() == 409
    expect coordinator.delete("{path}/variables/size").status() == 409
    expect coordinator.delete("{path}/people/ann_pl").status() == 204
    expect coordinator.delete("{path}/sites/pl").status() == 409

    // No code covers vines, and labels carry no meaning.
    edited = crop.replace(`"vines"`, `"olives"`).replace("Wheat", "Common wheat")
    expect coordinator.put("{path}/variables/crop", edited).status() == 204
  })
}
