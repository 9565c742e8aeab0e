// Who is calling, and what they may do.
import codec
import server/auth
import server/config
import server/http
import ./state { database }

// The library's rank for the admin. Everyone else has rank 0.
pub const admin_rank = 1

pub fn sign_in(admin_token: config.Tokens, request: http.SignInRequest) -> auth.SignIn<Text> {
  if auth.verify_token(request.bearer(), admin_token) is some(proof) {
    return auth.by_proof(proof, admin_rank)
  }

  auth.by_hash(request.bearer(), hash => {
    (name, _) =
      database.state().people.find(it => it.token_hash, codec.hex(hash)) else return :unknown
    :found(name, 0)
  })
}
