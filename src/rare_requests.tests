// These tests run the real server, on a survey whose coarse codes are used by few records.
import server/scenarios { Reply }
import ./bodies { band, codebook, covering, crop_variable, missing, record, size_variable }
import ./rotation_survey { with_rotation }
import ./teams { Team, labels, shown, sign_up, with_team }

with scenarios

const french_crops = codebook([
  covering("W", ["wheat"]),
  covering("B", ["barley"]),
  covering("O", ["oats"]),
  covering("P", ["potato"]),
  covering("X", ["wheat", "potato"]),
  missing("-9", "refused"),
])

const polish_crops =
  codebook([covering("1", ["wheat"]), covering("2", ["barley"]), covering("9", ["oats", "potato"])])

const british_crops =
  codebook([covering("w", ["wheat"]), covering("z", ["barley", "oats", "potato"])])

// That many records with each code for `crop`.
fn using(uses: [(Str, Size)]) -> List<Text> {
  uses.flat_map(((crop, count)) => List.filled_by(count, n => record("{crop}{n}", crop)))
}

fn with_codes(scene: fn(Team)) {
  with_team(team => {
    team.add_site("uk")
    team.define("crop", crop_variable(["wheat", "barley", "oats", "potato"]))
    team.define("size", size_variable)
    team.describe("fr", "crop", french_crops)
    team.describe("fr", "size", codebook([band("S", below: 20.0), band("L", from: 20.0)]))
    team.describe("pl", "crop", polish_crops)
    team.describe("uk", "crop", british_crops)
    team.describe("uk", "size", codebook([band("1", from: 10.0, below: 30.0)]))
    scene(team)
  })
}

fn with_farms(scene: fn(Team)) {
  with_codes(team => {
    team.submit("fr", using([("W", 50), ("B", 30), ("O", 18), ("P", 1), ("-9", 1)]))
    team.submit("pl", using([("1", 35), ("2", 15), ("9", 10)]))
    team.submit("uk", using([("w", 39), ("z", 1)]))
    scene(team)
  })
}

fn expect_counts(reply: Reply, counts: Str, counts_at_most: Str, set_aside: Str) {
  expect shown(reply, "counts") == counts and shown(reply, "counts_at_most") == counts_at_most
  expect shown(reply, "set_aside") == set_aside
}

test "rare=0 sets nothing aside, not even a code that no record uses" {
  with_farms(team => {
    reply = team.pool("variable=crop")
    expect labels(reply) == ["wheat + barley + oats + potato"]
    expect_counts(reply, "[199]", "[199]", `{}`)
    expect shown(reply, "missing.refused") == "1"
    expect team.pool("variable=crop&rare=0").body == reply.body
  })
}

test "a code that no record uses is rare, and one at just the percentage isn't" {
  with_farms(team => {
    reply = team.pool("variable=crop&rare={each("0.01", "0.5")}")
    expect labels(reply) == ["wheat", "barley + oats + potato"]
    expect_counts(reply, "[124,75]", "[124,75]", `{"fr":{"X":0}}`)
    expect shown(reply, "missing.refused") == "1"
  })
}

test "a rare code is set aside as if it were named" {
  with_farms(team => {
    reply = team.pool("variable=crop&rare={each("3", "5")}")
    expect labels(reply) == ["wheat", "barley", "oats + potato"]
    expect_counts(reply, "[124,45,29]", "[124,46,30]", `{"fr":{"X":0},"uk":{"z":1}}`)
    expect shown(reply, "missing.refused") == "1"
    expect shown(reply, "code_costs")
      == `[{"site":"pl","code":"9","category":2,"records":10,"gained_without":1,"merged_alone":1}]`
    expect reply.body == team.pool("variable=crop&aside=fr:crop:X&aside=uk:crop:z").body
  })
}

test "rare and aside work together, in that reply alone" {
  with_farms(team => {
    before = team.pool("variable=crop")
    reply = team.pool("variable=crop&{each("rare=20", "rare=3&aside=pl:crop:9&aside=uk:crop:z")}")
    expect labels(reply) == ["wheat", "barley", "oats", "potato"]
    expect_counts(
      reply,
      "[124,45,18,1]",
      "[124,46,29,12]",
      `{"fr":{"X":0},"pl":{"9":10},"uk":{"z":1}}`,
    )
    expect shown(reply, "missing.refused") == "1"
    expect shown(reply, "missing.set_aside") == "11"
    expect team.pool("variable=crop").body == before.body
  })
}

test "only the selected sites' codes are rare" {
  with_farms(team => {
    reply = team.pool("variable=crop&rare=3", "site=fr&site=pl")
    expect reply.int_at("records") == 160 and labels(reply) == ["wheat", "barley", "oats + potato"]
    expect_counts(reply, "[85,45,29]", "[85,45,29]", `{"fr":{"X":0}}`)
    expect shown(reply, "missing.refused") == "1"
  })
}

test "a band is never rare, wherever its variable comes in the selection" {
  with_farms(team => {
    (crop, size) = each((0, 1), (1, 0))
    order = if crop == 0 { "variable=crop&variable=size" } else { "variable=size&variable=crop" }
    reply = team.pool("{order}&rare=100")
    expect reply.json_at("variables.{crop}")
      == team.pool("variable=crop&rare=20").json_at("variables.0")
    expect reply.int_at("variables.{size}.categories.size") == 1
    expect reply.text_at("variables.{size}.categories.0.label") == "any number of ha"
    expect reply.json_at("variables.{size}.set_aside") == `{}`
  })
}

// uk's z is used by 0.5% of all 200 records, and by 2.5% of uk's own 40.
test "a code is rare by its own site's records, whichever others are selected" {
  with_farms(team => {
    for sites in ["site=fr&site=pl&site=uk", "site=fr&site=uk", "site=uk"] {
      for rare in ["0.51", "1", "2.5"] {
        reply = team.pool("variable=crop&rare={rare}", sites)
        expect labels(reply) == ["wheat", "barley + oats + potato"]
      }

      expect team.pool("variable=crop&rare=2.51", sites).json_at("variables.0.set_aside.uk")
        == `{"z":1}`
    }
  })
}

test "it makes no difference that a commoner code merges the same categories" {
  with_farms(team => {
    codes = polish_crops.replace(`["barley"]`, `["barley","oats"]`)
    team.describe("pl", "crop", codes)
    for rare in ["0.5", "0.51", "2.5"] {
      expect shown(team.pool("variable=crop&rare={rare}"), "set_aside") == `{"fr":{"X":0}}`
    }

    expect shown(team.pool("variable=crop&rare=2.51"), "set_aside") == `{"fr":{"X":0},"uk":{"z":1}}`

    expect shown(team.pool("variable=crop&rare=0.51&aside=pl:crop:2"), "set_aside")
      == `{"fr":{"X":0},"pl":{"2":15}}`
  })
}

test "with no records, every code for several categories is rare" {
  with_codes(team => {
    expect shown(team.pool("variable=crop&rare=0"), "set_aside") == `{}`
    expect shown(team.pool("variable=crop&rare=0.01"), "set_aside")
      == `{"fr":{"X":0},"pl":{"9":0},"uk":{"z":0}}`
  })
}

test "a code that lists one category twice is never rare" {
  with_farms(team => {
    codes = codebook([covering("w", ["wheat"]), covering("z", ["oats", "oats"])])
    team.describe("uk", "crop", codes)
    expect shown(team.pool("variable=crop&rare=100", "site=uk"), "set_aside") == `{}`
  })
}

test "any other value is refused, and so is a second rare, but an outsider gets 404" {
  with_farms(team => {
    for value in ["", "-1", "100.01", "0.125", ".5", "1e0", "1%25", "%FF", "1&rare=1"] {
      refused = team.pool("variable=crop&rare={value}")
      expect refused.status() == 400 and refused.text_at("field") == "rare"
    }

    eve = sign_up("eve")
    for value in ["3", "-1"] {
      expect eve.get("{team.path}/pool?site=fr&variable=crop&rare={value}").status() == 404
    }
  })
}

test "each variable goes by its own answers" {
  with_rotation(team => {
    reply = team.pool("variable=crop&variable=next&rare=30", "site=fr&site=pl")
    expect labels(reply) == ["wheat", "barley", "oats"]
    expect_counts(reply, "[3,1,0]", "[3,2,1]", `{"pl":{"2":1}}`)

    expect reply.text_at("variables.1.categories.0.label") == "wheat"
    expect reply.text_at("variables.1.categories.1.label") == "barley + oats"
    expect reply.json_at("variables.1.counts") == "[1,4]"
    expect reply.json_at("variables.1.set_aside") == `{}`
  })
}

// ### A survey in which two sites merge the same categories

fn with_twin_codes(scene: fn(Team)) {
  with_team(team => {
    for site in ["uk", "de"] { team.add_site(site) }
    team.define("crop", crop_variable(["wheat", "barley", "oats"]))
    for (site, codes) in [
      (
        "fr",
        codebook([covering("W", ["wheat"]), covering("B", ["barley"]), covering("O", ["oats"])]),
      ),
      ("pl", codebook([covering("1", ["wheat"]), covering("2", ["barley", "oats"])])),
      ("uk", codebook([covering("w", ["wheat"]), covering("z", ["barley", "oats"])])),
      ("de", codebook([covering("x", ["wheat", "barley", "oats"])])),
    ] {
      team.describe(site, "crop", codes)
    }

    team.submit("fr", using([("W", 50), ("B", 30), ("O", 20)]))
    team.submit("pl", using([("1", 30), ("2", 30)]))
    team.submit("uk", using([("w", 38), ("z", 2)]))
    team.submit("de", using([("x", 1)]))
    scene(team)
  })
}

const each_crop: List<Text> = ["wheat", "barley", "oats"]

test "two sites that merge the same categories tie, while neither's code is rare at its site" {
  with_twin_codes(team => {
    reply = team.pool("variable=crop&rare={each("3", "5")}")
    expect shown(reply, "set_aside") == `{}` and reply.body == team.pool("variable=crop").body
    expect labels(reply) == ["wheat", "barley + oats"] and shown(reply, "counts") == "[118,82]"
    expect reply.json_at("costliest") == `["pl","uk"]`
    expect reply.body.count(`"gained_without":`) == reply.body.count(`"gained_without":0,`)
  })
}

test "once one of them is rare, the other is blamed, and giving it up gains what was promised" {
  with_twin_codes(team => {
    reply = team.pool("variable=crop&rare=5.01")
    expect labels(reply) == ["wheat", "barley + oats"]
    expect_counts(reply, "[118,80]", "[118,82]", `{"uk":{"z":2}}`)
    expect reply.json_at("costliest") == `["pl"]`
    expect reply.json_at("costs.0") == `{"site":"pl","gained_without":1,"merged_alone":1}`
    expect shown(reply, "code_costs")
      == `[{"site":"pl","code":"2","category":1,"records":30,"gained_without":1,"merged_alone":1}]`

    dropped = team.pool("variable=crop&rare=5.01", "site=fr&site=uk")
    expect labels(dropped) == each_crop
    expect_counts(dropped, "[88,30,20]", "[88,32,22]", `{"uk":{"z":2}}`)

    named = team.pool("variable=crop&rare=5.01&aside=pl:crop:2")
    expect labels(named) == each_crop
    expect_counts(named, "[118,30,20]", "[118,62,52]", `{"pl":{"2":30},"uk":{"z":2}}`)
  })
}

test "a code that all of a small site's records use stays until it's named" {
  with_twin_codes(team => {
    reply = team.pool("variable=crop&rare=100", "site=fr&site=de")
    expect labels(reply) == ["wheat + barley + oats"]
    expect_counts(reply, "[101]", "[101]", `{}`)
    expect shown(reply, "code_costs")
      == `[{"site":"de","code":"x","category":0,"records":1,"gained_without":2,"merged_alone":2}]`

    named = team.pool("variable=crop&rare=100&aside=de:crop:x", "site=fr&site=de")
    expect labels(named) == each_crop
    expect_counts(named, "[50,30,20]", "[51,31,21]", `{"de":{"x":1}}`)
  })
}
