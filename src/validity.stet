// What's true of the saved data between changes, which the pool relies on.
part of state

pub spec fn State.saved_variable(self, survey: Str, key: Str) -> Variable? {
  contents(try @variables.row((survey, key)))
}

pub spec fn State.saved_codes(self, survey: Str, site: Str, variable: Str) -> Codes? {
  contents(try @codes.row((survey, site, variable)))
}

spec fn State.has_site(self, survey: Str, site: Str) -> Bool {
  @surveys.row(survey) is some(row) and any key, _ in row.sites { key[..] == site }
}

// Each code belongs to a site that exists, and fits its variable.
spec fn State.codes_fit(self) -> Bool {
  every key: (Text, Text, Text) {
    if @codes.row(key) is some(stored) {
      @has_site(key.0, key.1)
        and @variables.row((key.0, key.2)) is some(variable)
        and all_fit(contents(stored), contents(variable))
    }
  }
}

// Each answer is one of its site's codes for that variable.
spec fn State.answers_are_known(self) -> Bool {
  every key: (Text, Text, Text) {
    if @records.row(key) is some(stored) {
      every variable, code in contents(stored) { @knows(key.0, key.1, variable, code) }
    }
  }
}

// Each row belongs to the survey in its key.
spec fn State.rows_are_owned(self) -> Bool {
  (every key: (Text, Text) {
    if @variables.row(key) is some(stored) { stored.owner == key.0 }
  })
    and (every key: (Text, Text, Text) {
      if @codes.row(key) is some(stored) { stored.owner == key.0 }
    })
    and every key: (Text, Text, Text) {
      if @records.row(key) is some(stored) { stored.owner == key.0 }
    }
}

pub spec fn State.is_valid(self) -> Bool {
  @rows_are_owned() and @codes_fit() and @answers_are_known()
}

pub proof fn new_state_is_valid() { claim State {}.is_valid() }

// ### What each rule finds out

// The rules compare the tables at the start and the end of one change.
spec fn is_one_change(before: State, after: State) -> Bool {
  after.surveys.has_same_origin(before.surveys)
    and after.variables.has_same_origin(before.variables)
    and after.codes.has_same_origin(before.codes)
    and after.records.has_same_origin(before.records)
}

spec fn all_fit(codes: Codes, variable: Variable) -> Bool {
  every _, code in codes { fits(code.means, variable) }
}

spec fn State.knows(self, survey: Str, site: Str, variable: Str, code: Str) -> Bool {
  @codes.row((survey, site, variable)) is some(codes) and contents(codes).has(code)
}

spec fn removed_sites_have_no_codes(before: State, after: State) -> Bool {
  every key: (Text, Text, Text) {
    if after.codes.row(key) is not none and before.has_site(key.0, key.1) {
      after.has_site(key.0, key.1)
    }
  }
}

spec fn removed_variables_have_no_codes(before: State, after: State) -> Bool {
  every key: (Text, Text, Text) {
    if after.codes.row(key) is not none
        and after.has_site(key.0, key.1)
        and before.variables.row((key.0, key.2)) is not none {
      after.variables.row((key.0, key.2)) is not none
    }
  }
}

spec fn edited_variables_fit(before: State, after: State) -> Bool {
  every key: (Text, Text, Text) {
    if after.codes.row(key) is some(codes)
        and after.has_site(key.0, key.1)
        and before.variables.row((key.0, key.2)) is some(was)
        and after.variables.row((key.0, key.2)) is some(now) {
      was == now or all_fit(contents(codes), contents(now))
    }
  }
}

spec fn edited_codes_have_sites(before: State, after: State) -> Bool {
  every key: (Text, Text, Text) {
    before.codes.row(key) == after.codes.row(key) or before.has_site(key.0, key.1)
  }
}

spec fn edited_codes_fit(before: State, after: State) -> Bool {
  every key: (Text, Text, Text) {
    if after.codes.row(key) is some(codes) and before.codes.row(key) != after.codes.row(key) {
      after.variables.row((key.0, key.2)) is some(variable)
        and all_fit(contents(codes), contents(variable))
    }
  }
}

spec fn used_codes_are_kept(before: State, after: State) -> Bool {
  every key: (Text, Text, Text) {
    if after.records.row(key) is some(stored) {
      every variable, code in contents(stored) {
        if before.knows(key.0, key.1, variable, code) { after.knows(key.0, key.1, variable, code) }
      }
    }
  }
}

spec fn edited_records_are_known(before: State, after: State) -> Bool {
  every key: (Text, Text, Text) {
    if after.records.row(key) is some(stored)
        and before.records.row(key) != after.records.row(key) {
      every variable, code in contents(stored) { after.knows(key.0, key.1, variable, code) }
    }
  }
}

proof fn codes_still_fit(before: State, after: State) {
  require before.codes_fit(),
    removed_sites_have_no_codes(before, after),
    removed_variables_have_no_codes(before, after)
  require edited_variables_fit(before, after),
    edited_codes_have_sites(before, after),
    edited_codes_fit(before, after)

  claim after.codes_fit()

  prove every key: (Text, Text, Text) {
    if after.codes.row(key) is some(stored) {
      after.has_site(key.0, key.1)
        and after.variables.row((key.0, key.2)) is some(variable)
        and all_fit(contents(stored), contents(variable))
    }
  } by {
    if before.codes.row(key) is some(old_codes)
        and after.codes.row(key) is some(codes)
        and old_codes == codes {
      if before.variables.row((key.0, key.2)) is some(was)
          and after.variables.row((key.0, key.2)) is some(now) {
        prove contents(old_codes) == contents(codes)
        equal_rows_fit_alike(contents(old_codes), contents(was), contents(codes), contents(now))
        prove if was == now { contents(was) == contents(now) }
      }
    }
  }
}

proof fn answers_are_still_known(before: State, after: State) {
  require before.answers_are_known(),
    used_codes_are_kept(before, after),
    edited_records_are_known(before, after)

  claim after.answers_are_known()
}

// Equal maps may be in different orders.
proof fn equal_rows_fit_alike(
  codes: Codes,
  variable: Variable,
  same_codes: Codes,
  same_variable: Variable,
) {
  claim if all_fit(codes, variable) and codes == same_codes and variable == same_variable {
    all_fit(same_codes, same_variable)
  }

  prove if all_fit(codes, variable) and codes == same_codes { all_fit(same_codes, variable) }
}

// Whatever a change does, the data is still valid if the rules find nothing wrong with it.
proof fn rules_keep_data_valid(before: State, after: State) {
  claim if before.is_valid()
      and removed_sites_have_no_codes(before, after)
      and removed_variables_have_no_codes(before, after)
      and edited_variables_fit(before, after)
      and edited_codes_have_sites(before, after)
      and edited_codes_fit(before, after)
      and used_codes_are_kept(before, after)
      and edited_records_are_known(before, after) {
    after.codes_fit() and after.answers_are_known()
  } by {
    codes_still_fit(before, after)
    answers_are_still_known(before, after)
  }
}
