// The routes that show and set the periods.
import server/http { Request, Response, SignedIn }
import server/verbs { Verbs }
import ./access
import ./risk { Policy }
import ./state { database }

pub fn add_routes(edit router: http.Router<Text>) {
  router.read("GET /policy", show)

  // allow(mass-assignment): an admin sets every field of the policy
  router.write("PUT /policy", set)
}

fn show(caller: SignedIn<Text>, request: Request) -> Policy {
  access.permit(caller, :see_own)
  database.read(request, state => state.policy)
}

fn set(caller: SignedIn<Text>, request: Request, sent: Policy) -> Response {
  access.permit(caller, :administer)
  database.write(request, caller, (state, _) => {
    state.policy = sent
    http.json_of(200, sent)
  })
}
