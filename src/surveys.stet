// The routes for surveys, and for their sites and people.
import error
import json { Json }
import server/http { Created, Reply, Request, Response, SignedIn }
import server/saved_state { Tx }
import server/verbs { Verbs }
import ./access
import ./names { Key, Label }
import ./state { database, Role, State, Survey }

pub fn add_routes(edit router: http.Router<Text>) {
  router.read("GET /surveys", list)
  router.write("POST /surveys", create)
  router.read("GET /surveys/:survey", show)
  router.write("PUT /surveys/:survey/sites/:site", put_site)
  router.write("DELETE /surveys/:survey/sites/:site", delete_site)
  router.write("PUT /surveys/:survey/people/:name", put_person)
  router.write("DELETE /surveys/:survey/people/:name", delete_person)
}

data NewSurvey is Json { title: Label }
data SurveyHeading is Json { id: Text, title: Text }

// Whoever starts a survey is its first coordinator.
fn create(caller: SignedIn<Text>, request: Request, new: NewSurvey) -> Response {
  database.write(request, caller, (state, tx) => {
    id = tx.new_id()
    people = Map.of_pairs([(tx.user_id, Role.coordinator)])
    state.surveys.insert(id, Survey { title: new.title, founder: tx.user_id, people })
    Created(SurveyHeading { id, title: new.title }).respond()
  })
}

data Wanted is http.Query { from: Text = "" }
data SurveyList is Json { surveys: List<SurveyHeading>, next: Text? }

fn list(caller: SignedIn<Text>, request: Request, wanted: Wanted) -> SurveyList {
  database.read(request, state => {
    page = state.surveys
      .all_with_key(it => it.person, caller.id)
      .page(wanted.from, 100, (id, survey) => SurveyHeading { id, title: survey.title })
    SurveyList { surveys: page.items, next: page.next }
  })
}

data SurveyView is Json { id: Text, title: Text, sites: Map<Key, Label>, people: Map<Text, Role> }

fn show(caller: SignedIn<Text>, survey: Str) -> SurveyView {
  state = database.state()
  Survey { title, sites, people, .. } =
    access.survey(state, access.viewer_for(state, caller, survey))
  members = database.members()
  by_name = people.map((id, role) => {
    member = members.get(id) else panic("accounts are never removed")
    (member.name, role)
  })

  SurveyView { id: survey, title, sites, people: Map.of_pairs(by_name) }
}

data NewSite is Json { label: Label }

fn put_site(
  caller: SignedIn<Text>,
  request: Request,
  survey: Str,
  site: Key,
  new: NewSite,
) -> Response {
  database.write(request, caller, (state, tx) => {
    access.writer_for(state, tx, survey).must_coordinate()
    _ = state.surveys.update(survey, row => { row.sites[site] = new.label })
    http.empty(204)
  })
}

// `State.rules` refuses this while anything still belongs to the site.
fn delete_site(caller: SignedIn<Text>, request: Request, survey: Str, site: Key) -> Response {
  database.write(request, caller, (state, tx) => {
    access.writer_for(state, tx, survey).must_coordinate()
    _ = state.surveys.update(survey, row => {
      if not row.sites.has(site) { fail error.not_found("there's no such site") }
      row.sites.retain((key, _) => key != site)
    })

    http.empty(204)
  })
}

// An older account may be named by an email address that nobody has checked. It's only found in a
// survey that it's already in, so it can lose access but can't be let in.
fn id_for_name(state: State, tx: Tx, survey: Str, name: Str) -> Text? {
  member = try tx.members.any_by_name(name)
  if member.unconfirmed and state.role(survey, member.id) is none { return none }
  member.id
}

fn put_person(
  caller: SignedIn<Text>,
  request: Request,
  survey: Str,
  name: Str,
  role: Role,
) -> Response {
  database.write(request, caller, (state, tx) => {
    access.writer_for(state, tx, survey).must_coordinate()
    member_id =
      id_for_name(state, tx, survey, name) else fail error.not_found("nobody has that name")
    if state.role(survey, member_id) is some(was) and was.loses_access_as(role) {
      tx.allow_when_full()
    }

    _ = state.surveys.update(survey, row => { row.people[member_id] = role })
    http.empty(204)
  })
}

fn delete_person(caller: SignedIn<Text>, request: Request, survey: Str, name: Str) -> Response {
  database.write(request, caller, (state, tx) => {
    member_id = id_for_name(state, tx, survey, name)
    access.writer_for(state, tx, survey).must_be_able_to_remove(member_id)
    tx.allow_when_full()
    _ = state.surveys.update(survey, row => {
      _ = error.found(row.people.swap_remove(error.found(member_id)))
    })

    http.empty(204)
  })
}
