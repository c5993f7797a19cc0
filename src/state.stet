// The stored data, and the rules that every change to it has to follow.
import server/saved_state { Tx }
import server/store

pub type Label = Text where 1 <= it.char_count() <= 200

pub type Role = coordinator

// `people` has each person's role, by their member id.
pub data Survey { title: Label, founder: Text, people: Map<Text, Role> }

pub data SurveyIndexes { founder: store.Index<Text>, person: store.Index<Text> }

pub SurveyIndexes is store.Indexes<Text, Survey> {
  fn add_keys(edit self, _id: Text, survey: Survey) {
    @founder.add(survey.founder)
    for person, _ in survey.people { @person.add(person) }
  }
}

pub type State {
  pub surveys: store.Table<Text, Survey, store.InMemory, SurveyIndexes> = store.Table(),
}

pub State is store.Tables

pub const database = saved_state.Database<State>.new()

pub State is saved_state.Stored {
  keeps_members = true

  // This runs after every change, whichever route made it. If a rule is broken, nothing is saved.
  fn rules(before: State, after: State, edit tx: Tx) {
    // A new table won't compile until it's listed here.
    State { surveys } = after

    by_coordinator = surveys.all_old_rows(
      before.surveys,
      survey => survey.people.get(tx.user_id) is some(:coordinator),
    )
    tx.guard_rule("only a coordinator changes a survey", by_coordinator)

    tx.guard_rule(
      "a member founds at most 100 surveys",
      surveys.count_by(it => it.founder, tx.user_id) <= 100,
      message: "A member may start at most 100 surveys.",
    )
  }
}
