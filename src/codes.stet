// The routes for each site's own codes.
import error
import json { Json }
import server/http { Request, Response, SignedIn }
import server/verbs { Verbs }
import ./access
import ./codebook { Codes }
import ./names { Key }
import ./reserve
import ./state { database }

pub fn add_routes(edit router: http.Router<Text>) {
  router.read("GET /surveys/:survey/sites/:site/codes/:variable", show)

  // Removing a code reads all of the site's records, to see if any uses it.
  router.with(http.Options { max_body: 4 << 20, cpu: 2s }, group => {
    // allow(mass-assignment): a site sets the whole of each code.
    group.write("PUT /surveys/:survey/sites/:site/codes/:variable", put)
    group.write("DELETE /surveys/:survey/sites/:site/codes/:variable", delete)
  })
}

data CodeList is Json { codes: Codes }

fn show(
  caller: SignedIn<Text>,
  request: Request,
  survey: Str,
  site: Key,
  variable: Key,
) -> CodeList {
  database.read(request, state => {
    viewer = access.viewer_for(state, caller, survey)
    CodeList { codes: error.found(access.codes(state, viewer, site, variable)) }
  })
}

fn put(
  caller: SignedIn<Text>,
  request: Request,
  survey: Str,
  site: Key,
  variable: Key,
  new: CodeList,
) -> Response {
  database.write(request, caller, (state, tx) => {
    viewer = access.writer_for(state, tx, survey)
    access.must_work_at(state, viewer, site)
    defined = access.variable(state, viewer, variable)
    if codebook.first_misfit(new.codes, meaning => defined.allows(meaning)) is some(code) {
      reason = match defined {
        :categorical(_) =>
          error.bad_request("must be some of the variable's categories, or missing")
        :numeric(_) => error.bad_request("must be a band, or missing")
      }

      fail error.with_field(reason, "codes.{code}.means")
    }

    state.codes.put((survey, site, variable), viewer.own(new.codes))
    http.empty(204)
  })
}

fn delete(
  caller: SignedIn<Text>,
  request: Request,
  survey: Str,
  site: Key,
  variable: Key,
) -> Response {
  reserve.write_deletion(request, caller, (state, tx) => {
    viewer = access.writer_for(state, tx, survey)
    access.must_work_at(state, viewer, site)
    _ = error.found(access.codes(state, viewer, site, variable))
    state.codes.remove((survey, site, variable))
  })
}
