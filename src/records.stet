// The routes for each site's records.
import error
import json { Json }
import server/http { Request, Response, SignedIn }
import server/verbs { Verbs }
import ./access { Viewer }
import ./codebook { Codes }
import ./names { Key }
import ./reserve
import ./state { Batch, database, RecordPage, State }

pub fn add_routes(edit router: http.Router<Text>) {
  router.read("GET /surveys/:survey/sites/:site/records", list)
  router.write("DELETE /surveys/:survey/sites/:site/records/:record", delete)
  router.with(http.Options { max_body: 16 << 20, cpu: 2s }, group => {
    group.write("POST /surveys/:survey/sites/:site/records", submit)
  })
}

data Submission is Json { records: Batch }
data Receipt is Json { added: Int, replaced: Int }

// A record replaces the one with the same id, so sending a batch again counts nothing twice.
fn submit(
  caller: SignedIn<Text>,
  request: Request,
  survey: Str,
  site: Key,
  submission: Submission,
) -> Response {
  database.write(request, caller, (state, tx) => {
    viewer = access.writer_for(state, tx, survey)
    access.must_work_at(state, viewer, site)
    refuse_unknown_codes(state, viewer, site, submission.records)

    replaced = state.save_records(viewer, site, submission.records)
    http.json_of(200, Receipt { added: submission.records.size - replaced, replaced })
  })
}

fn refuse_unknown_codes(state: State, viewer: Viewer, site: Str, batch: Batch) {
  var known = Map<Key, Codes?>()
  for id, answers in batch {
    for variable, code in answers {
      codes = known.get_or_insert_by(variable, () => access.codes(state, viewer, site, variable))
      if codes?.has(code) != true {
        fail error.with_field(
          error.bad_request("isn't one of the site's codes for this variable"),
          "records.{id}.{variable}",
        )
      }
    }
  }
}

data Wanted is http.Query { from: Text = "" }

fn list(
  caller: SignedIn<Text>,
  request: Request,
  survey: Str,
  site: Key,
  wanted: Wanted,
) -> RecordPage {
  database.read(request, state => {
    viewer = access.viewer_for(state, caller, survey)
    access.must_work_at(state, viewer, site)
    state.record_page(viewer, site, wanted.from)
  })
}

fn delete(
  caller: SignedIn<Text>,
  request: Request,
  survey: Str,
  site: Key,
  record: Key,
) -> Response {
  reserve.write_deletion(request, caller, (state, tx) => {
    viewer = access.writer_for(state, tx, survey)
    access.must_work_at(state, viewer, site)
    if not state.remove_record(viewer, site, record) {
      fail error.not_found("there's no such record")
    }
  })
}
