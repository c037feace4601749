// Who is calling. Auditors share one token, and all that it allows is reading. Each reviewer has a
// token of their own, and may decide too.
import settings
import server/auth
import server/config
import server/http

const min_token_bytes = 16
pub const reviewer_role = 1

pub type Tokens { auditor: config.Tokens, reviewers: config.Tokens }

pub fn tokens_from_settings() -> Tokens {
  token = settings.secret("AUDITOR_TOKEN") else fail config.invalid("AUDITOR_TOKEN", "it isn't set")
  check_auditor(token.expose())
  auditor = config.token_from_env("AUDITOR_TOKEN", owner: "AUDITOR_TOKEN")

  pairs = settings.secret("REVIEWERS")
    else return Tokens { auditor, reviewers: config.empty_tokens() }
  check_reviewers(pairs.expose(), token.expose())
  Tokens { auditor, reviewers: config.tokens_from_env("REVIEWERS") }
}

fn check_auditor(token: Str) {
  // A request's token is trimmed, so such a one would never match, and could pass for a reviewer's.
  if token != token.trim() or token.has_controls() {
    fail config.invalid("AUDITOR_TOKEN", "it has a space at one end, or a control character")
  }

  if token.size < min_token_bytes {
    fail config.invalid("AUDITOR_TOKEN", "it's under 16 bytes, so it could be guessed")
  }
}

// The library would take a short token, the auditors' own, or a JSON object in place of the pairs.
// An error names a pair only by its number, since any part of a bad one may be a token.
fn check_reviewers(pairs: Str, auditor: Str) {
  var seen = Set<Text>()
  for at, pair in pairs.split(',').list() {
    number = at + 1
    (name, rest) = pair.cut(':')
    token = rest else ""
    if not is_well_formed(name) or not is_well_formed(token) or name.starts_with("\{") {
      fail config.invalid("REVIEWERS", "pair {number} isn't name:token")
    }

    if token.size < min_token_bytes {
      fail config.invalid("REVIEWERS", "token {number} is under 16 bytes, so it could be guessed")
    }

    if seen.has(token) {
      fail config.invalid("REVIEWERS", "token {number} is repeated")
    }

    if token == auditor {
      fail config.invalid("REVIEWERS", "token {number} is the same as AUDITOR_TOKEN")
    }

    seen.add(token)
  }
}

fn is_well_formed(part: Str) -> Bool {
  not part.is_empty()
    and part == part.trim()
    and part.bytes.all(byte => byte is not (0..=31 | 127 | '"'))
}

pub fn sign_in(request: http.SignInRequest, tokens: Tokens) -> auth.SignIn<Text> {
  if auth.verify_token(request.bearer(), tokens.reviewers) is some(reviewer) {
    return auth.by_proof(reviewer, reviewer_role)
  }

  auth.by_proof(auth.verify_token(request.bearer(), tokens.auditor), role: 0)
}
