// Who may do what. Handlers ask here, and don't test the caller themselves.
import error
import server/auth
import server/config
import server/http { SignedIn }

// The server library knows a role by its number. No role includes another.
pub table Role | number: Int {
  admin        | 4
}

pub type Action = administer

table may(role: Role, action: Action) -> Bool { :admin | :administer => true }

pub fn allows(role_number: Int, action: Action) -> Bool {
  Role.all.any(role => role.number == role_number and may(role, action))
}

pub fn permit(caller: SignedIn<Text>, action: Action) {
  if not allows(caller.role, action) { fail error.forbidden(code: "not_allowed") }
}

pub fn sign_in(admins: config.Tokens, request: http.SignInRequest) -> auth.SignIn<Text> {
  auth.by_proof(auth.verify_token(request.bearer(), admins), Role.admin.number)
}
