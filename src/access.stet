// Who may do what. Handlers look inside a survey's rows only through these functions, and don't
// test the caller themselves.
import error
import server/http
import server/private_rows { Private, Reader }
import server/saved_state { Tx }
import ./codebook { Answers, CodeName, Codes, Variable }
import ./names { Key }
import ./state { Role, State, Survey }

// Someone who belongs to a survey.
pub check Viewer { reader: Reader, id: Text, role: Role }

// An outsider gets 404, as if the survey didn't exist.
pub fn viewer_for(state: State, caller: http.SignedIn<Text>, survey_id: Str) -> Viewer {
  claim if succeeds { state.role(result.reader.owner, caller.id) == result.role }

  role = error.found(state.role(survey_id, caller.id))
  Viewer { reader: private_rows.read_as(survey_id), id: caller.id, role }
}

// The same for whoever a change is made for.
pub fn writer_for(state: State, tx: Tx, survey_id: Str) -> Viewer {
  claim if succeeds { state.role(result.reader.owner, tx.user_id) == result.role }

  role = error.found(state.role(survey_id, tx.user_id))
  Viewer { reader: private_rows.read_as(survey_id), id: tx.user_id, role }
}

pub fn Viewer.must_coordinate(self) {
  if @role is not :coordinator { fail error.forbidden("only a coordinator may do that") }
}

// Anyone may leave, since nobody is asked before they're added.
pub fn Viewer.must_be_able_to_remove(self, member_id: Str?) {
  if member_id != @id { @must_coordinate() }
}

pub fn must_work_at(state: State, viewer: Viewer, site: Str) {
  if not viewer.role.works_at(site) {
    fail error.forbidden("only the site's partners and a coordinator may do that")
  }

  if not survey(state, viewer).sites.has(site) { fail error.not_found("there's no such site") }
}

pub fn survey(state: State, viewer: Viewer) -> Survey {
  state.surveys.get(viewer.reader.owner) else panic("a viewer's survey exists")
}

// Makes a row that belongs to the viewer's survey.
pub fn Viewer.own<T>(self, take row: T) -> Private<T> { Private(@reader.owner, row) }

fn Viewer.open<T>(self, stored: Private<T>) -> read T {
  stored.read(@reader) else panic("a row belongs to the survey in its key")
}

pub fn variable(state: State, viewer: Viewer, key: Str) -> Variable {
  stored = state.variables.get((viewer.reader.owner, key))
    else fail error.not_found("there's no such variable")
  viewer.open(stored)
}

// Returns none if the site doesn't collect this variable.
pub fn codes(state: State, viewer: Viewer, site: Str, variable: Str) -> Codes? {
  viewer.open(try state.codes.get((viewer.reader.owner, site, variable)))
}

// Returns a record of this site, which is only for those who work there.
pub fn read_record(viewer: Viewer, site: Str, stored: Private<Answers>) -> Answers {
  require viewer.role.works_at(site)

  viewer.open(stored)
}

// Returns each of a site's records as its codes for these variables. Anyone in the survey may pool
// them, so the records' ids are left out.
pub fn rows_to_pool(
  state: State,
  viewer: Viewer,
  site: Str,
  variables: [Key],
) -> List<List<CodeName?>> {
  state.records.all().under((viewer.reader.owner, site)).map(row => {
    answers = viewer.open(row.value())
    variables.map(variable => copy answers.get(variable))
  })
}
