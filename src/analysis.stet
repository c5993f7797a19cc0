// The route that pools an analyst's selection.
import server/http { Request, Response, SignedIn }
import server/verbs { Verbs }
import ./access
import ./pool_query { Keys, quote_aside }
import ./selection
import ./state { database }

pub fn add_routes(edit router: http.Router<Text>) {
  // These are enough for the heaviest pool that a survey's limits allow. See slow/heaviest.py.
  router.with(http.Options { cpu: 30s, memory: 4 << 30 }, group => {
    group.with_errors(quote_aside, routes => routes.read("GET /surveys/:survey/pool", show))
  })
}

// Everything is read from the data as it was at one moment, so the codes and the records agree.
fn show(caller: SignedIn<Text>, request: Request, survey: Str, keys: Keys) -> Response {
  database.read(request, state => {
    viewer = access.viewer_for(state, caller, survey)
    query = pool_query.read_query(state, viewer, request, keys)

    // A large table is encoded here too, where it doesn't hold up other requests.
    http.json_of(200, selection.pooled(state, viewer, query))
  })
}
