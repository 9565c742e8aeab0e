// Who is calling, and what they may do.
import server/auth
import server/config
import server/http

// The library's rank for the admin. Everyone else has rank 0.
pub const admin_rank = 1

pub fn sign_in(admin_token: config.Tokens, request: http.SignInRequest) -> auth.SignIn<Text> {
  auth.by_proof(auth.verify_token(request.bearer(), admin_token), admin_rank)
}
