// Who may do what. Handlers look inside a survey's rows only through these functions, and don't
// test the caller themselves.
import error
import server/http
import server/private_rows { Private, Reader }
import server/saved_state { Tx }
import ./codebook { Codes, Variable }
import ./state { Role, State, Survey }

// Someone who belongs to a survey.
pub check Viewer { reader: Reader, id: Text, role: Role }

// An outsider gets 404, as if the survey didn't exist.
pub fn viewer_for(state: State, caller: http.SignedIn<Text>, survey_id: Str) -> Viewer {
  claim if succeeds { state.role(result.reader.owner, caller.id) == result.role }
  claim if succeeds { result.id == caller.id and result.reader.owner == survey_id }

  role = error.found(state.role(survey_id, caller.id))
  Viewer { reader: private_rows.read_as(survey_id), id: caller.id, role }
}

// The same for whoever a change is made for.
pub fn writer_for(state: State, tx: Tx, survey_id: Str) -> Viewer {
  claim if succeeds { state.role(result.reader.owner, tx.user_id) == result.role }
  claim if succeeds { result.id == tx.user_id and result.reader.owner == survey_id }

  role = error.found(state.role(survey_id, tx.user_id))
  Viewer { reader: private_rows.read_as(survey_id), id: tx.user_id, role }
}

pub fn Viewer.survey_id(self) -> Str { @reader.owner }

pub fn Viewer.must_coordinate(self) {
  if @role is not :coordinator { fail error.forbidden("only a coordinator may do that") }
}

// Anyone may leave, since nobody is asked before they're added.
pub fn Viewer.must_be_able_to_remove(self, member_id: Str?) {
  if member_id != @id { @must_coordinate() }
}

// The viewer is a coordinator of the survey, or a partner at this site. This doesn't call
// `Role.works_at`, or a mistake there would change the rule along with the code.
pub spec fn may_handle_records(state: State, viewer: Viewer, site: Str) -> Bool {
  match state.role(viewer.reader.owner, viewer.id) {
    some(:coordinator) => true
    some(:partner(partner)) => partner.site == site
    else => false
  }
}

pub spec fn is_current(viewer: Viewer, state: State) -> Bool {
  state.role(viewer.reader.owner, viewer.id) == viewer.role
}

pub fn must_work_at(state: State, viewer: Viewer, site: Str) {
  proved require is_current(viewer, state)

  claim succeeds
    == (may_handle_records(state, viewer, site) and survey(state, viewer).sites.has(site))

  if not viewer.role.works_at(site) {
    fail error.forbidden("only the site's partners and a coordinator may do that")
  }

  if not survey(state, viewer).sites.has(site) { fail error.not_found("there's no such site") }
}

pub fn survey(state: State, viewer: Viewer) -> Survey {
  state.surveys.get(viewer.reader.owner) else panic("a viewer's survey exists")
}

// Makes a row that belongs to the viewer's survey.
pub fn Viewer.own<T>(self, take row: T) -> Private<T> { Private(@reader.owner, row) }

// Returns none if the row is another survey's.
pub fn Viewer.try_open<T>(self, stored: Private<T>) -> read T? { stored.read(@reader) }

pub fn Viewer.open<T>(self, stored: Private<T>) -> read T { @try_open(stored) else misfiled() }

pub fn misfiled() -> never { panic("a row belongs to the survey in its key") }

pub fn variable(state: State, viewer: Viewer, key: Str) -> Variable {
  stored = state.variables.get((viewer.reader.owner, key))
    else fail error.not_found("there's no such variable")
  viewer.open(stored)
}

// Returns none if the site doesn't collect this variable.
pub fn codes(state: State, viewer: Viewer, site: Str, variable: Str) -> Codes? {
  viewer.open(try state.codes.get((viewer.reader.owner, site, variable)))
}

// Unlike `codes`, this copies nothing, so a request can ask it of thousands of codes.
pub fn has_code(state: State, viewer: Viewer, site: Str, variable: Str, code: Str) -> Bool {
  key = (viewer.reader.owner, site, variable)
  state.codes.read(key, stored => viewer.open(stored).has(code)) else false
}
