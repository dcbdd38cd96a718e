// Who is calling, and what they may do. Everyone at the station may read everything.
import error
import settings
import server/auth
import server/config
import server/http
import server/saved_state { Tx }

pub const quartermaster_role = 1

// The library's word for its higher role is "staff", but here that's what everyone else is called.
pub type Quartermaster = http.Staff<Text>

pub type Crew { quartermasters: config.Tokens, staff: config.Tokens }

pub fn crew_from_env() -> Crew {
  quartermasters = config.tokens_from_env("QUARTERMASTER_TOKENS")
  staff = if settings.has("STAFF_TOKENS") {
    config.tokens_from_env("STAFF_TOKENS")
  } else {
    config.empty_tokens()
  }

  if staff.overlaps(quartermasters) {
    fail settings.invalid("STAFF_TOKENS", "has a token that's also in QUARTERMASTER_TOKENS")
  }

  Crew { quartermasters, staff }
}

pub fn Crew.sign_in(self, request: http.SignInRequest) -> auth.SignIn<Text> {
  if auth.verify_token(request.bearer(), @quartermasters) is some(proof) {
    return auth.by_proof(proof, quartermaster_role)
  }

  auth.by_token(request.bearer(), @staff)
}

// Staff may withdraw what they posted themselves, and the quartermaster may withdraw anything.
pub fn check_may_withdraw(tx: Tx, posted_by: Str) {
  if tx.user_id != posted_by and tx.role < quartermaster_role { fail error.forbidden() }
}
