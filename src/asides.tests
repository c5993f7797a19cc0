// These tests run the real server, on a survey of three sites whose codes clash.
import json
import server/scenarios { Reply, kill, start }
import ./bodies { band, codebook, covering, crop_variable, missing, record, size_variable }
import ./rotation_survey { with_rotation }
import ./teams { Team, labels, shown, sign_up, with_team }

with scenarios

const french_crops = codebook([
  covering("W", ["wheat"]),
  covering("B", ["barley"]),
  covering("O", ["oats"]),
  covering("P", ["potato"]),
  missing("-9", "refused"),
])

const polish_crops =
  codebook([covering("1", ["wheat"]), covering("2", ["barley"]), covering("9", ["oats", "potato"])])

const british_crops =
  codebook([covering("w", ["wheat"]), covering("z: other", ["barley", "oats", "potato"])])

const french_sizes =
  codebook([band("S", below: 20.0), band("M", from: 20.0, below: 50.0), band("L", from: 50.0)])

const british_sizes =
  codebook([band("1", below: 20.2), band("2", from: 20.2), missing("dk", "dont_know")])

const french_records: List<Text> = [
  record("a", crop: "W", size: "S"),
  record("b", crop: "B", size: "M"),
  record("c", crop: "O", size: "L"),
  record("d", crop: "P", size: "S"),
  record("e", crop: "-9"),
]

const polish_records: List<Text> = [
  record("a", crop: "1"),
  record("b", crop: "2"),
  record("c", crop: "9"),
  record("d", crop: "9"),
]

const british_records: List<Text> = [
  record("a", crop: "w", size: "1"),
  record("b", crop: "w", size: "2"),
  record("c", crop: "z: other", size: "dk"),
]

fn with_farms(scene: fn(Team)) {
  with_team(team => {
    team.add_site("uk")
    team.define("crop", crop_variable(["wheat", "barley", "oats", "potato"]))
    team.define("size", size_variable)
    team.describe("fr", "crop", french_crops)
    team.describe("fr", "size", french_sizes)
    team.describe("pl", "crop", polish_crops)
    team.describe("uk", "crop", british_crops)
    team.describe("uk", "size", british_sizes)
    team.submit("fr", french_records)
    team.submit("pl", polish_records)
    team.submit("uk", british_records)
    scene(team)
  })
}

// Each is written as its site, code, category, records, gained_without and merged_alone.
fn code_costs(reply: Reply) -> List<Text> {
  List.filled_by(Size(reply.int_at("variables.0.code_costs.size")), at => {
    fields = ["site", "code", "category", "records", "gained_without", "merged_alone"]
    fields.map(field => shown(reply, "code_costs.{at}.{field}").replace(`"`, "")).join(", ")
  })
}

const other_crops = "aside=uk:crop:z:%20other"
const coarse_crops = other_crops + "&aside=pl:crop:9&aside=pl:crop:9&aside=fr:crop:-9"

test "with no aside, an analyst sees which codes cost the detail" {
  with_farms(team => {
    reply = team.pool("variable=crop")
    expect labels(reply) == ["wheat", "barley + oats + potato"]
    expect shown(reply, "counts") == "[4,7]" and shown(reply, "counts_at_most") == "[4,7]"
    expect shown(reply, "missing.set_aside") == "0" and shown(reply, "set_aside") == "\{}"
    expect code_costs(reply) == ["uk, z: other, 1, 1, 1, 2", "pl, 9, 1, 2, 0, 1"]
    expect shown(reply, "merging_codes") == "2"
    expect reply.json_at("costliest") == `["uk"]`
  })
}

test "setting a code aside gives a finer table, in that reply alone" {
  with_farms(team => {
    before = team.pool("variable=crop")
    reply = team.pool("variable=crop&{other_crops}")
    expect labels(reply) == ["wheat", "barley", "oats + potato"]
    expect shown(reply, "counts") == "[4,2,4]" and shown(reply, "counts_at_most") == "[4,3,5]"
    expect shown(reply, "missing")
      == `{"refused":1,"dont_know":0,"not_applicable":0,"not_answered":0,"not_collected":0,"set_aside":1}`
    expect shown(reply, "set_aside") == `{"uk":{"z: other":1}}`
    expect shown(reply, "code_costs")
      == `[{"site":"pl","code":"9","category":2,"records":2,"gained_without":1,"merged_alone":1}]`
    expect reply.json_at("costliest") == `["pl"]`
    expect team.pool("variable=crop").body == before.body
  })
}

test "a code may be named twice, and one that's missing already keeps its kind" {
  with_farms(team => {
    reply = team.pool("variable=crop&{coarse_crops}")
    expect labels(reply) == ["wheat", "barley", "oats", "potato"]
    expect shown(reply, "counts") == "[4,2,1,1]" and shown(reply, "counts_at_most") == "[4,3,4,4]"
    expect shown(reply, "missing.refused") == "1" and shown(reply, "missing.set_aside") == "3"
    expect shown(reply, "set_aside") == `{"pl":{"9":2},"uk":{"z: other":1}}`
    expect reply.json_at("table.{reply.int_at("table.size") - 1}")
      == `{"answers":["set_aside"],"records":3,"by_site":{"pl":2,"uk":1}}`
    expect code_costs(reply) == [] and reply.json_at("costliest") == "[]"
  })
}

test "an aside for a site or a variable that isn't selected changes nothing" {
  with_farms(team => {
    sites = "site=fr&site=pl"
    reply = team.pool("variable=crop&{coarse_crops}", sites)
    expect reply.int_at("records") == 9
    expect shown(reply, "counts") == "[2,2,1,1]" and shown(reply, "counts_at_most") == "[2,2,3,3]"
    expect shown(reply, "set_aside") == `{"pl":{"9":2}}`
    expect team.pool("variable=crop&aside=pl:crop:9&aside=fr:size", sites).body == reply.body
  })
}

test "setting a band aside gives finer bands" {
  with_farms(team => {
    all = team.pool("variable=size")
    expect labels(all) == ["any number of ha"] and shown(all, "counts") == "[6]"
    expect code_costs(all) == ["fr, M, 0, 1, 1, 1", "uk, 1, 0, 1, 1, 1", "uk, 2, 0, 1, 1, 1"]

    reply = team.pool("variable=size&aside=uk:size:1")
    expect labels(reply) == ["under 20 ha", "20 ha or more"]
    expect shown(reply, "counts") == "[2,3]" and shown(reply, "counts_at_most") == "[3,4]"
    expect code_costs(reply) == ["uk, 2, 1, 1, 1, 1", "fr, M, 1, 1, 0, 1"]
  })
}

test "a band narrows when a site is dropped, or its band is set aside" {
  with_rotation(team => {
    both = team.pool("variable=size", "site=fr&site=pl")
    expect labels(both) == ["0 to under 20 ha"] and shown(both, "counts") == "[5]"

    alone = team.pool("variable=size", "site=fr")
    expect labels(alone) == ["0 to under 10 ha"] and shown(alone, "counts") == "[1]"

    reply = team.pool("variable=size&aside=pl:size:m", "site=fr&site=pl")
    expect labels(reply) == ["0 to under 10 ha"]
    expect shown(reply, "counts") == "[1]" and shown(reply, "counts_at_most") == "[5]"
  })
}

test "codes that tie follow the selection's order of sites, and the site's latest order of codes" {
  with_farms(team => {
    reordered =
      codebook([band("2", from: 20.2), band("1", below: 20.2), missing("dk", "dont_know")])
    team.describe("uk", "size", reordered)

    kill()
    start([])
    expect code_costs(team.pool("variable=size", "site=uk&site=fr"))
      == ["uk, 2, 0, 1, 1, 1", "uk, 1, 0, 1, 1, 1", "fr, M, 0, 1, 1, 1"]
  })
}

test "only the 500 costliest codes are listed, and all of them are counted" {
  with_farms(team => {
    count = each(499, 500, 501)
    codes = List.filled_by(count, at => {
      crops = ["wheat", "oats", "potato"]
      covering("{at + 1}", if at == count - 1 { crops[..] } else { crops[..2] })
    })

    team.describe("pl", "crop", codebook(codes))
    reply = team.pool("variable=crop", "site=pl")
    expect reply.int_at("variables.0.merging_codes") == count
    expect reply.int_at("variables.0.code_costs.size") == min(count, 500)
    expect reply.text_at("variables.0.code_costs.0.code") == "{count}"

    // Records use the codes 1, 2 and 9, and 9 has the most.
    last = reply.text_at("variables.0.code_costs.{min(count, 500) - 1}.code")
    expect last == if count <= 500 { "9" } else { "2" }
  })
}

test "all of a site's codes for one variable can be set aside, and its other answers stay" {
  with_farms(team => {
    reply = team.pool("variable=crop&variable=size&aside=uk:size&aside=pl:size")
    expect reply.json_at("variables.0") == team.pool("variable=crop").json_at("variables.0")
    expect reply.json_at("variables.1.categories")
      == team.pool("variable=size", "site=fr").json_at("variables.0.categories")
    expect reply.json_at("variables.1.counts") == "[2,1,1]"
    expect reply.json_at("variables.1.counts_at_most") == "[3,3,2]"
    expect reply.json_at("variables.1.missing")
      == `{"refused":0,"dont_know":1,"not_applicable":0,"not_answered":1,"not_collected":4,"set_aside":2}`
    expect reply.json_at("variables.1.set_aside") == `{"uk":{"1":1,"2":1}}`
    expect reply.json_at("table.2") == `{"answers":[0,"set_aside"],"records":2,"by_site":{"uk":2}}`
  })
}

test "with every band set aside, there are no categories" {
  with_farms(team => {
    reply = team.pool("variable=size&aside=uk:size", "site=uk")
    expect reply.int_at("records") == 3 and labels(reply) == []
    expect shown(reply, "counts") == "[]" and shown(reply, "counts_at_most") == "[]"
    expect shown(reply, "missing.dont_know") == "1" and shown(reply, "missing.set_aside") == "2"
  })
}

test "an aside that's malformed or names nothing is refused, whether or not it's selected" {
  with_farms(team => {
    for sites in ["site=fr&site=pl&site=uk", "site=fr"] {
      for (aside, status) in [
        ("pl", 400),
        ("", 400),
        ("pl:crop:", 400),
        ("de:crop:9", 404),
        ("pl:soil", 404),
        ("pl:crop:8", 404),
        ("pl:size:1", 404),
        ("uk:crop:W", 404),
      ] {
        refused = team.pool("variable=crop&aside=uk:size&aside={aside}&aside=fr:size", sites)
        expect refused.status() == status and refused.text_at("field") == "aside"
        expect refused.text_at("message").ends_with("(aside={aside})")
      }
    }

    expect team.pool("variable=crop&aside=pl:crop:8").body
      == `{"error":"not_found","message":"aside: there's no such code (aside=pl:crop:8)","field":"aside"}`
    expect team.pool("variable=crop&aside=pl:crop:%FF").body
      == `{"error":"bad_request","message":"aside: must be SITE:VARIABLE or SITE:VARIABLE:CODE (aside=pl:crop:�)","field":"aside"}`
  })
}

test "an outsider can't tell from an aside which codes there are" {
  with_farms(team => {
    (eve, pool) = (sign_up("eve"), "{team.path}/pool?site=pl&variable=crop")
    (real, unreal) = (eve.get("{pool}&aside=pl:crop:9"), eve.get("{pool}&aside=pl:crop:8"))
    expect real.status() == 404 and unreal.status() == 404 and real.body == unreal.body
  })
}

test "a code can be named whatever text it has, and is listed even if no record uses it" {
  with_farms(team => {
    name = `a+b & c=%41;#?/é:{aside}"`
    codes = codebook([band(name)])
    team.describe("pl", "size", codes)
    reply = team.pool("variable=size&aside={"pl:size:{name}".percent_encode()}", "site=fr&site=pl")
    expect shown(reply, "counts") == "[2,1,1]"
    expect shown(reply, "set_aside") == "\{\"pl\":\{{json.quote(name)}:0}}"
  })
}
