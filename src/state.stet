// The stored data, and the rules that every change to it has to follow.
part record_table, validity

import json { Json }
import server/private_rows { Private }
import server/saved_state { Tx }
import server/store
import ./access { Viewer }
import ./codebook { Answers, CodeName, Codes, Variable }
import ./counting { Row }
import ./names { Key, Label }
import ./promises { fits }

// Everyone in a survey may read its codebook and pool its records. An analyst can do no more.
pub type Role = coordinator | analyst | partner(Partner)
pub data Partner { site: Key }
pub Role is Json { tag = :member("role") }

// Whether they may change the site's codes, and read and change its records.
pub fn Role.works_at(self, site: Str) -> Bool {
  match self {
    :coordinator => true
    :analyst => false
    :partner(partner) => partner.site == site
  }
}

// Whether this role may do something that `next` may not.
pub fn Role.loses_access_as(self, next: Role) -> Bool {
  match self {
    :coordinator => next is not :coordinator
    :analyst => false
    :partner(partner) => not next.works_at(partner.site)
  }
}

pub data Survey {
  title: Label,
  founder: Text,
  people: Map<Text, Role>,  // by member id
  sites: Map<Key, Label> = Map(),
}

pub data SurveyIndexes { founder: store.Index<Text>, person: store.Index<Text> }

pub SurveyIndexes is store.Indexes<Text, Survey> {
  fn add_keys(edit self, _id: Text, survey: Survey) {
    @founder.add(survey.founder)
    for person, _ in survey.people { @person.add(person) }
  }
}

// A `Private` row's owner is its survey, whose id is also the first part of its key.
pub type State {
  pub surveys: store.Table<Text, Survey, store.InMemory, SurveyIndexes> = store.Table(),

  // by survey and variable
  pub variables: store.Table<(Text, Text), Private<Variable>> = store.Table(),

  // by survey, site and variable
  pub codes: store.Table<(Text, Text, Text), Private<Codes>> = store.Table(),

  // by survey, site and the site's id for the record
  records: store.Table<(Text, Text, Text), Private<Answers>> = store.Table(),
}

pub State is store.Tables

pub fn State.role(self, survey_id: Str, member_id: Str) -> Role? {
  survey = try @surveys.get(survey_id)
  survey.people.get(member_id)
}

pub const database = saved_state.Database<State>.new()

pub State is saved_state.Stored {
  keeps_members = true

  // This runs after every change, whichever route made it. If a rule is broken, nothing is saved.
  fn rules(before: State, after: State, edit tx: Tx) {
    // A new table won't compile until it's listed here.
    State { surveys: _, variables: _, codes: _, records: _ } = after

    guard_surveys(before, after, edit tx)
    guard_variables(before, after, edit tx)
    guard_codes(before, after, edit tx)
    guard_records(before, after, edit tx)

    // A change that's saved leaves valid data valid. This is proved for every route.
    if not tx.skips_proof and tx.broken_rule is none {
      proved require is_one_change(before, after)
      proved require if before.is_valid() { after.rows_are_owned() }
      proof rules_keep_data_valid(before, after)
      proved require if before.is_valid() { after.is_valid() }
    }
  }
}

// The rules read every survey's rows. The claim in main.stet keeps routes from doing so.
fn contents<T>(stored: Private<T>) -> read T {
  claim never panics

  stored.read(private_rows.read_as(stored.owner)) else panic("a row's owner may read it")
}

// Returns the key of each row that a change added, edited or removed. A proof learns little from a
// closure of `all_changes` that could panic, so the rules that it needs go through this.
fn changed_keys<K: store.SavedKey + Key, V: Copy + Owned + Equal, By: store.Indexes<K, V>>(
  before: store.Table<K, V, store.InMemory, By>,
  after: store.Table<K, V, store.InMemory, By>,
) -> Set<K> {
  claim if after.has_same_origin(before) {
    every key: K { before.row(key) == after.row(key) or result.has(key) }
  }

  var keys = Set<K>()
  _ = after.all_changes(before, (key, _, _) => {
    keys.add(key)
    true
  })

  if not after.all_changes(before, (key, _, _) => keys.has(key)) {
    panic("every changed row was visited")
  }

  keys
}

fn State.sites(self, survey_id: Str) -> List<Key> {
  claim every site: Text {
    @has_site(survey_id, site) == any key in result { key[..] == site }
  }

  @surveys.get(survey_id)?.sites.keys() else []
}

fn State.is_worker(self, survey_id: Str, site: Str, member_id: Str) -> Bool {
  claim if result { @has_site(survey_id, site) }

  @sites(survey_id).any(key => key[..] == site)
    and @role(survey_id, member_id) is some(role)
    and role.works_at(site)
}

fn State.is_empty_site(self, survey_id: Str, site: Str) -> Bool {
  claim if result {
    every variable: Text { @codes.row((survey_id, site, variable)) is none }
  }

  @codes.count_under((survey_id, site)) == 0 and @records.count_under((survey_id, site)) == 0
}

fn State.has_code(self, survey_id: Str, site: Str, variable: Str, code: Str) -> Bool {
  claim result == @knows(survey_id, site, variable, code)

  @codes.read((survey_id, site, variable), codes => contents(codes).has(code)) else false
}

fn State.uses_any(self, survey_id: Str, site: Str, variable: Str, codes: Set<Text>) -> Bool {
  claim result or every id: Text {
    if @records.row((survey_id, site, id)) is some(stored)
        and contents(stored).get(variable) is some(code) {
      not codes.has(code)
    }
  }

  for row in @records.all().under((survey_id, site)) {
    if contents(row.value()).get(variable) is some(code) and codes.has(code) { return true }
  }

  false
}

// The rules that have a message are ones that a request may break, and it then gets 409.
fn guard_surveys(before: State, after: State, edit tx: Tx) {
  claim if tx.broken_rule is none and is_one_change(before, after) {
    (old tx).broken_rule is none and removed_sites_have_no_codes(before, after)
  }

  by_coordinator = after.surveys.all_changes(before.surveys, (id, old_row, new_row) => {
    var survey = old_row else return true
    _ = survey.people.swap_remove(tx.user_id)
    before.role(id, tx.user_id) is some(:coordinator) or new_row == survey
  })

  tx.guard_rule("only a coordinator changes a survey, though anyone may leave", by_coordinator)

  tx.guard_rule(
    "a survey has a coordinator",
    after.surveys.all_new_values(
      before.surveys,
      survey => survey.people,
      people => people.any((_, role) => role is :coordinator),
    ),
    message: "A survey needs at least one coordinator.",
  )

  sites_exist = after.surveys.all_new_values(
    before.surveys,
    survey => survey,
    survey => {
      survey.people.all((_, role) => if role is :partner(partner) {
        survey.sites.has(partner.site)
      } else {
        true
      })
    },
  )
  tx.guard_rule(
    "a partner's site exists",
    sites_exist,
    message: "A partner has to belong to one of the survey's sites.",
  )

  tx.guard_rule(
    "a site that's removed is empty",
    strands_nothing(before, after),
    message: "The site still has codes or records.",
  )

  tx.guard_rule(
    "a survey has at most 500 people and 50 sites",
    after.surveys.all_new_values(
      before.surveys,
      survey => (survey.people.size, survey.sites.size),
      ((people, sites)) => people <= 500 and sites <= 50,
    ),
    message: "A survey may have at most 500 people and 50 sites.",
  )

  tx.guard_rule(
    "a member founds at most 100 surveys",
    after.surveys.count_by(it => it.founder, tx.user_id) <= 100,
    message: "A member may start at most 100 surveys.",
  )
}

fn strands_nothing(before: State, after: State) -> Bool {
  claim if result and is_one_change(before, after) { removed_sites_have_no_codes(before, after) }

  changed_keys(before.surveys, after.surveys).all(id => {
    kept = after.sites(id)
    before.sites(id).all(site => kept.has(site) or after.is_empty_site(id, site))
  })
}

fn guard_variables(before: State, after: State, edit tx: Tx) {
  claim if tx.broken_rule is none and is_one_change(before, after) {
    (old tx).broken_rule is none
      and removed_variables_have_no_codes(before, after)
      and edited_variables_fit(before, after)
  }

  tx.guard_rule(
    "only a coordinator changes a variable",
    after.variables.all_changes(
      before.variables,
      ((survey, _), _, _) => before.role(survey, tx.user_id) is some(:coordinator),
    ),
  )

  tx.guard_rule(
    "a variable that's removed has no codes",
    removes_no_coded_variable(before, after),
    message: "A site still has codes for the variable.",
  )

  tx.guard_rule("editing a variable changes no code's meaning", keeps_meanings(before, after))

  tx.guard_rule(
    "a survey has at most 100 variables",
    after.variables.all_changes(
      before.variables,
      ((survey, _), _, _) => after.variables.count_under(survey) <= 100,
    ),
    message: "A survey may have at most 100 variables.",
  )
}

fn removes_no_coded_variable(before: State, after: State) -> Bool {
  claim if result and is_one_change(before, after) {
    removed_variables_have_no_codes(before, after)
  }

  changed_keys(before.variables, after.variables).all(((survey, key)) => {
    after.variables.has((survey, key))
      or after.sites(survey).all(site => not after.codes.has((survey, site, key)))
  })
}

fn keeps_meanings(before: State, after: State) -> Bool {
  claim if result and is_one_change(before, after) { edited_variables_fit(before, after) }

  changed_keys(before.variables, after.variables).all(((survey, key)) => {
    was = before.variables.get((survey, key)) else return true
    now = after.variables.get((survey, key)) else return true
    after.sites(survey).all(site => {
      codes = after.codes.get((survey, site, key)) else return true
      contents(codes).all((_, code) => contents(was).keeps_meaning(contents(now), code.means))
    })
  })
}

fn guard_codes(before: State, after: State, edit tx: Tx) {
  claim if tx.broken_rule is none and is_one_change(before, after) {
    (old tx).broken_rule is none
      and edited_codes_have_sites(before, after)
      and edited_codes_fit(before, after)
      and used_codes_are_kept(before, after)
  }

  tx.guard_rule(
    "only those who work at a site change its codes",
    are_codes_changed_by_worker(before, after, tx.user_id),
  )

  tx.guard_rule("every code fits its variable", do_new_codes_fit(before, after))

  tx.guard_rule(
    "a code that's removed is unused",
    removes_no_used_code(before, after),
    message: "A record still uses a code that this would remove.",
  )
}

fn are_codes_changed_by_worker(before: State, after: State, user_id: Str) -> Bool {
  claim if result and is_one_change(before, after) { edited_codes_have_sites(before, after) }

  changed_keys(before.codes, after.codes)
    .all(((survey, site, _)) => before.is_worker(survey, site, user_id))
}

fn do_new_codes_fit(before: State, after: State) -> Bool {
  claim if result and is_one_change(before, after) { edited_codes_fit(before, after) }

  changed_keys(before.codes, after.codes).all(((survey, site, key)) => {
    codes = after.codes.get((survey, site, key)) else return true
    variable = after.variables.get((survey, key)) else return false
    contents(codes).all((_, code) => contents(variable).allows(code.means))
  })
}

fn removes_no_used_code(before: State, after: State) -> Bool {
  claim if result and is_one_change(before, after) { used_codes_are_kept(before, after) }

  changed_keys(before.codes, after.codes).all(((survey, site, key)) => {
    removed = removed_codes(before, after, survey, site, key)
    removed.is_empty() or not after.uses_any(survey, site, key, removed)
  })
}

fn removed_codes(before: State, after: State, survey: Str, site: Str, variable: Str) -> Set<Text> {
  claim every code: Text {
    result.has(code)
      == (before.knows(survey, site, variable, code)
        and not after.knows(survey, site, variable, code))
  }

  was = before.codes.get((survey, site, variable)) else return Set()
  now = after.codes.get((survey, site, variable))
  var removed = Set<Text>()
  for code, _ in contents(was) {
    if not (now is some(kept) and contents(kept).has(code)) { removed.add(code) }
  }

  removed
}

fn guard_records(before: State, after: State, edit tx: Tx) {
  claim if tx.broken_rule is none and is_one_change(before, after) {
    (old tx).broken_rule is none and edited_records_are_known(before, after)
  }

  tx.guard_rule(
    "only those who work at a site change its records",
    after.records.all_changes(
      before.records,
      ((survey, site, _), _, _) => before.is_worker(survey, site, tx.user_id),
    ),
  )

  tx.guard_rule("every answer is one of its site's codes", are_new_answers_known(before, after))

  tx.guard_rule(
    "a survey has at most 200,000 records",
    after.records.all_changes(
      before.records,
      ((survey, _, _), _, _) => after.records.count_under(survey) <= 200_000,
    ),
    message: "A survey may have at most 200,000 records.",
  )
}

fn are_new_answers_known(before: State, after: State) -> Bool {
  claim if result and is_one_change(before, after) { edited_records_are_known(before, after) }

  changed_keys(before.records, after.records).all(((survey, site, id)) => {
    record = after.records.get((survey, site, id)) else return true
    contents(record).all((variable, code) => after.has_code(survey, site, variable, code))
  })
}
