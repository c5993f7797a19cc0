// The routes for each site's records.
import error
import json { Json }
import server/http { Request, Response, SignedIn }
import server/verbs { Verbs }
import ./access { Viewer }
import ./codebook { Answers, Codes }
import ./names { Key }
import ./state { database, State }

pub fn add_routes(edit router: http.Router<Text>) {
  router.read("GET /surveys/:survey/sites/:site/records", list)
  router.write("DELETE /surveys/:survey/sites/:site/records/:record", delete)
  router.with(http.Options { max_body: 16 << 20, cpu: 2s }, group => {
    group.write("POST /surveys/:survey/sites/:site/records", submit)
  })
}

type Batch = Map<Key, Answers> where 1 <= it.size <= 1_000, "must have 1 to 1,000 records"
data Submission is Json { records: Batch }
data Receipt is Json { added: Int, replaced: Int }

// A record replaces the one with the same id, so sending a batch again counts nothing twice.
fn submit(
  caller: SignedIn<Text>,
  request: Request,
  survey: Str,
  site: Key,
  submission: Submission,
) -> Response {
  database.write(request, caller, (state, tx) => {
    viewer = access.writer_for(state, tx, survey)
    access.must_work_at(state, viewer, site)
    refuse_unknown_codes(state, viewer, site, submission.records)

    replaced = submission.records.count((id, _) => state.records.has((survey, site, id)))
    for id, answers in submission.records {
      state.records.put((survey, site, id), viewer.own(answers))
    }

    http.json_of(200, Receipt { added: submission.records.size - replaced, replaced })
  })
}

fn refuse_unknown_codes(state: State, viewer: Viewer, site: Str, batch: Batch) {
  var known = Map<Key, Codes?>()
  for id, answers in batch {
    for variable, code in answers {
      codes = known.get_or_insert_by(variable, () => access.codes(state, viewer, site, variable))
      if codes?.has(code) != true {
        fail error.with_field(
          error.bad_request("isn't one of the site's codes for this variable"),
          "records.{id}.{variable}",
        )
      }
    }
  }
}

data Wanted is http.Query { from: Text = "" }
data RecordList is Json { total: Int, records: Map<Text, Answers>, next: Text? }

fn list(
  caller: SignedIn<Text>,
  request: Request,
  survey: Str,
  site: Key,
  wanted: Wanted,
) -> RecordList {
  database.read(request, state => {
    viewer = access.viewer_for(state, caller, survey)
    access.must_work_at(state, viewer, site)
    page = state.records.all()
      .under((survey, site))
      .page(
        wanted.from,
        200,
        ((_, _, id), stored) => (id, access.read_record(viewer, site, stored)),
      )
    RecordList {
      total: state.records.count_under((survey, site)),
      records: Map.of_pairs(page.items),
      next: page.next,
    }
  })
}

fn delete(
  caller: SignedIn<Text>,
  request: Request,
  survey: Str,
  site: Key,
  record: Key,
) -> Response {
  database.write(request, caller, (state, tx) => {
    access.must_work_at(state, access.writer_for(state, tx, survey), site)
    if not state.records.has((survey, site, record)) {
      fail error.not_found("there's no such record")
    }

    state.records.remove((survey, site, record))
    http.empty(204)
  })
}
