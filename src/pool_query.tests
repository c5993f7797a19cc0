// Tests of which queries the pool refuses, and which refusal wins.
import server/scenarios
import ./farm_survey { full_team }
import ./rotation_survey { with_rotation }
import ./teams { Team, sign_up, with_server }

with scenarios

test "a selection that's empty, repeated or unknown is refused" {
  with_server(() => {
    Team { path, analyst, .. } = full_team("ann")
    eleven = List.filled_by(11, at => "&variable=v{at}").join("")
    for query in [
      "site=fr",
      "variable=crop",
      "site=fr&site=fr&variable=crop",
      "site=fr&variable=crop&variable=crop",
      "site=fr{eleven}",
    ] {
      expect analyst.get("{path}/pool?{query}").status() == 400
    }

    for query in ["site=xx&variable=crop", "site=fr&variable=xx"] {
      expect analyst.get("{path}/pool?{query}").status() == 404
    }
  })
}

test "a parameter that the pool doesn't have is refused by name" {
  with_server(() => {
    Team { path, analyst, .. } = full_team("ann")
    for (query, name) in [
      ("site=fr&variable=crop&asdie=pl:crop:9", "asdie"),
      ("sites=fr&variable=crop", "sites"),
      ("site=fr&Site=pl&variable=crop", "Site"),
      ("site=fr&variable=crop&all", "all"),
      ("site=fr&variable=crop&a+b%3F=", "a b?"),
    ] {
      refused = analyst.get("{path}/pool?{query}")
      expect refused.status() == 400 and refused.text_at("field") == name
      expect refused.text_at("message").contains(name)
    }

    expect analyst.get("{path}/pool?%73ite=fr&&variable=crop&").int_at("records") == 4
  })
}

test "an unknown parameter is refused first, then a bad rare, and then a malformed aside" {
  with_rotation(team => {
    query = "variable=crop&aside=pl:crop:8&aside=pl"
    for (more, field) in [("&rare=x&all=1", "all"), ("&rare=x", "rare"), ("", "aside")] {
      refused = team.pool("{query}{more}", "site=xx")
      expect refused.status() == 400 and refused.text_at("field") == field
    }

    expect team.pool(query, "site=xx").text_at("message").ends_with("(aside=pl)")
  })
}

test "an unknown site is refused before any aside, and then the first aside that names nothing" {
  with_rotation(team => {
    unknown_site = team.pool("variable=crop&aside=pl:crop:8", "site=xx")
    expect unknown_site.status() == 404 and not unknown_site.body.contains("field")

    for (first, second) in [("pl:crop:8", "de:crop"), ("de:crop", "pl:crop:8")] {
      refused = team.pool("variable=crop&aside={first}&aside={second}", "site=fr")
      expect refused.status() == 404 and refused.text_at("message").ends_with("(aside={first})")
    }
  })
}

// Each is a fault to add to a good query, and how its refusal's message begins.
const faults_in_order: List<(Text, Text)> = [
  ("site=.fr", "site: it must be 1 to 64 letters"),
  ("all=1", "all: isn't a parameter"),
  ("rare=x", "rare: must be 0 to 100"),
  ("aside=pl", "aside: must be SITE:VARIABLE"),
  ("site=fr", "site: must name at least one, and none twice"),
  ("variable=crop", "variable: must name at least one, and none twice"),
  (List.filled_by(10, at => "variable=v{at}").join("&"), "variable: must name at most 10"),
  ("site=xx", "there's no such site"),
  ("aside=pl:crop:8", "aside: there's no such code"),
  ("variable=xx", "there's no such variable"),
]

test "which of two faults is reported doesn't depend on their order in the query" {
  with_rotation(team => {
    (eve, pool) = (sign_up("eve"), "{team.path}/pool?site=fr&variable=crop")
    for at, (fault, message) in faults_in_order {
      alone = team.analyst.get("{pool}&{fault}")
      expect alone.text_at("message").starts_with(message)

      // Only a malformed key is refused before an outsider is.
      expect eve.get("{pool}&{fault}").status() == if at == 0 { 400 } else { 404 }
      for (later, _) in faults_in_order[at + 1..] {
        for both in ["{fault}&{later}", "{later}&{fault}"] {
          expect team.analyst.get("{pool}&{both}").text_at("message").starts_with(message)
        }
      }
    }
  })
}
