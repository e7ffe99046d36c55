// The routes by which an admin issues and revokes the keys of scanners, approvers and owners.
import codec
import error
import json { Json }
import server/auth
import server/http { Request, Response, SignedIn }
import server/verbs { Verbs }
import ./access { KeyRole, Role }
import ./names { Name }
import ./paging
import ./state { database, AccessKey }

pub fn add_routes(edit router: http.Router<Text>) {
  router.read("GET /keys", list)
  router.write("POST /keys", issue)
  router.write("DELETE /keys/:id", revoke)
}

data KeyView is Json { id: Text, name: Text, role: Role }

fn list(caller: SignedIn<Text>, request: Request, wanted: paging.Wanted) -> paging.Page<KeyView> {
  access.permit(caller, :administer)
  database.read(request, state => {
    paging.of(state.keys.all().page(wanted.from, wanted.limit, (id, key) => {
      KeyView { id, name: key.name, role: key.role }
    }))
  })
}

data NewKey is Json { name: Name, role: KeyRole }

fn issue(caller: SignedIn<Text>, request: Request, sent: NewKey) -> Response {
  access.permit(caller, :administer)
  token = auth.new_token()
  database.write(request, caller, (state, tx) => {
    id = tx.new_id()
    state.keys.insert(id, AccessKey {
      name: sent.name,
      role: sent.role,
      hash: codec.hex(token.hash),
    })

    http.json_of(201, KeyView { id, name: sent.name, role: sent.role }).with_token("token", token)
  })
}

fn revoke(caller: SignedIn<Text>, request: Request, id: Str) -> Response {
  access.permit(caller, :administer)
  database.write(request, caller, (state, tx) => {
    if not state.keys.has(id) { fail error.not_found() }
    tx.allow_when_full()
    state.keys.remove(id)
    http.empty(204)
  })
}
