// Who may do what. Handlers don't test the caller themselves.
import error
import server/http
import server/saved_state { Tx }
import ./state { Role, State, Survey }

// Someone who belongs to a survey.
pub check Viewer { survey_id: Text, id: Text, role: Role }

// An outsider gets 404, as if the survey didn't exist.
pub fn viewer_for(state: State, caller: http.SignedIn<Text>, survey_id: Str) -> Viewer {
  role = error.found(state.role(survey_id, caller.id))
  Viewer { survey_id, id: caller.id, role }
}

// The same for whoever a change is made for.
pub fn writer_for(state: State, tx: Tx, survey_id: Str) -> Viewer {
  role = error.found(state.role(survey_id, tx.user_id))
  Viewer { survey_id, id: tx.user_id, role }
}

pub fn Viewer.must_coordinate(self) {
  if @role is not :coordinator { fail error.forbidden("only a coordinator may do that") }
}

// Anyone may leave, since nobody is asked before they're added.
pub fn Viewer.must_be_able_to_remove(self, member_id: Str?) {
  if member_id != @id { @must_coordinate() }
}

pub fn survey(state: State, viewer: Viewer) -> Survey {
  state.surveys.get(viewer.survey_id) else panic("a viewer's survey exists")
}
