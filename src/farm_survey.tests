// The sample survey that most tests of the routes start from.
import ./bodies { band, categorical, codebook, covering, missing, record }
import ./teams { Team, new_team }

pub const crop = categorical("Main crop", [
  ("wheat", "Wheat"),
  ("barley", "Barley"),
  ("oats", "Oats"),
  ("vines", "Vines"),
])

pub const size = bodies.size_variable

pub fn define_variables(team: Team) {
  team.define("crop", crop)
  team.define("size", size)
}

pub const french_crops = codebook([
  covering("blé", ["wheat"], label: "Blé"),
  covering("orge", ["barley"]),
  covering("avoine", ["oats"]),
  missing("-9", "refused"),
])

pub const polish_crops = codebook([covering("1", ["wheat"]), covering("2", ["barley", "oats"])])

pub const french_sizes =
  codebook([band("S", below: 2.5), band("M", from: 2.5, below: 20.0), band("L", from: 20.0)])

// Poland doesn't collect farm size.
pub fn define_codes(team: Team) {
  define_variables(team)
  team.describe("fr", "crop", french_crops)
  team.describe("fr", "size", french_sizes)
  team.describe("pl", "crop", polish_crops)
}

pub const french_records: List<Text> = [
  record("f1", crop: "blé", size: "S"),
  record("f2", crop: "orge", size: "L"),
  record("f3", crop: "avoine", size: "L"),
  record("f4", crop: "-9"),
]

pub const polish_records: List<Text> = [record("f1", crop: "1"), record("f2", crop: "2")]

pub fn full_team(name: Str) -> Team {
  team = new_team(name)
  define_codes(team)
  team.submit("fr", french_records)
  team.submit("pl", polish_records)
  team
}
