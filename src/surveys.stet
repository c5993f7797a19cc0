// The routes for surveys.
import json { Json }
import server/http { Created, Reply, Request, Response, SignedIn }
import server/verbs { Verbs }
import ./state { database, Label, Role, Survey }

pub fn add_routes(edit router: http.Router<Text>) { router.write("POST /surveys", create) }

data NewSurvey is Json { title: Label }
data SurveyHeading is Json { id: Text, title: Text }

// Whoever starts a survey is its first coordinator.
fn create(caller: SignedIn<Text>, request: Request, new: NewSurvey) -> Response {
  database.write(request, caller, (state, tx) => {
    id = tx.new_id()
    people = Map.of_pairs([(tx.user_id, Role.coordinator)])
    state.surveys.insert(id, Survey { title: new.title, founder: tx.user_id, people })
    Created(SurveyHeading { id, title: new.title }).respond()
  })
}
