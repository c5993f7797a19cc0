// A sample survey in which `crop` and `next` have the same categories and codes, and differ only in
// their answers.
import ./bodies { band, codebook, covering, crop_variable, record, size_variable }
import ./teams { Team, with_team }

pub const polish_codes: List<Text> = [covering("1", ["wheat"]), covering("2", ["barley", "oats"])]

pub fn with_rotation(scene: fn(Team)) {
  with_team(team => {
    add_rotation(team)
    scene(team)
  })
}

pub fn add_rotation(team: Team) {
  french_codes = [covering("W", ["wheat"]), covering("B", ["barley"]), covering("O", ["oats"])]
  for variable in ["crop", "next"] {
    team.define(variable, crop_variable(["wheat", "barley", "oats"]))
    team.describe("fr", variable, codebook(french_codes))
    team.describe("pl", variable, codebook(polish_codes))
  }

  team.define("size", size_variable)
  team.describe("fr", "size", codebook([band("S", from: 0.0, below: 10.0)]))
  team.describe("pl", "size", codebook([band("m", from: 5.0, below: 20.0)]))
  team.submit("fr", [record("f1", crop: "B", size: "S", next: "O")])
  team.submit("pl", [
    record("p1", crop: "1", size: "m", next: "1"),
    record("p2", crop: "1", size: "m", next: "2"),
    record("p3", crop: "1", size: "m", next: "2"),
    record("p4", crop: "2", size: "m", next: "2"),
  ])
}
