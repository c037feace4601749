// Who is calling. Auditors share one token, and all that it allows is reading.
import keys
import server/auth
import server/http

pub fn sign_in(request: http.SignInRequest, auditor_token: keys.Key) -> auth.SignIn<Text> {
  proof = auth.verify_key("AUDITOR_TOKEN", request.bearer(), auditor_token) catch e {
    return auth.key_unavailable(e)
  }

  auth.by_proof(proof, role: 0)
}
