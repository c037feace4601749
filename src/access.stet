// Who is calling. Auditors share one token, and all that it allows is reading. Each reviewer has a
// token of their own, and may also decide findings and ask for a poll.
import settings
import server/auth
import server/config
import server/http

const min_token_bytes = 16
pub const reviewer_role = 1

pub type Tokens { auditor: config.Tokens, reviewers: config.Tokens }

// Each setting is read twice. The checks below need its text, but the library only makes a table of
// tokens from a setting that it reads itself. As it does, it refuses a few more things in its own
// words: text that isn't valid, a token over 16,384 bytes, and a name that's over 255 bytes or has
// a brace.
pub fn tokens_from_settings() -> Tokens {
  token = settings.secret("AUDITOR_TOKEN") else fail config.invalid("AUDITOR_TOKEN", "it isn't set")
  check_auditor(token.expose())
  auditor = config.token_from_env("AUDITOR_TOKEN", owner: "AUDITOR_TOKEN")

  pairs = settings.secret("REVIEWERS")
    else return Tokens { auditor, reviewers: config.empty_tokens() }
  check_reviewers(pairs.expose(), token.expose())
  Tokens { auditor, reviewers: config.tokens_from_env("REVIEWERS") }
}

fn check_auditor(token: Str) {
  if not fits_auditor_setting(token) {
    fail config.invalid("AUDITOR_TOKEN", "it has a space at one end, or a control character")
  }

  if token.size < min_token_bytes {
    fail config.invalid("AUDITOR_TOKEN", "it's under 16 bytes, so it could be guessed")
  }
}

// The library would take a short token, or the auditors' own. An error names a pair only by its
// number, since any part of a bad one may be a token.
fn check_reviewers(pairs: Str, auditor: Str) {
  var seen = Set<Text>()
  for at, pair in pairs.split(',').list() {
    number = at + 1
    (name, rest) = pair.cut(':')
    token = rest else ""

    // The library would take a JSON object in place of the pairs, and these checks wouldn't apply.
    could_be_json = name.starts_with("\{")
    if not fits_in_pair(name) or not fits_in_pair(token) or could_be_json {
      fail config.invalid("REVIEWERS", "pair {number} isn't name:token")
    }

    if token.size < min_token_bytes {
      fail config.invalid("REVIEWERS", "token {number} is under 16 bytes, so it could be guessed")
    }

    if seen.has(token) {
      fail config.invalid("REVIEWERS", "token {number} is repeated")
    }

    if token == auditor {
      fail config.invalid("REVIEWERS", "token {number} is the same as AUDITOR_TOKEN")
    }

    seen.add(token)
  }
}

pub fn sign_in(request: http.SignInRequest, tokens: Tokens) -> auth.SignIn<Text> {
  if auth.verify_token(request.bearer(), tokens.reviewers) is some(reviewer) {
    return auth.by_proof(reviewer, reviewer_role)
  }

  auth.by_proof(auth.verify_token(request.bearer(), tokens.auditor), role: 0)
}

// ## Which characters each setting may have
// Both refuse a space at either end, and ASCII's control characters. Only AUDITOR_TOKEN refuses the
// other control characters, U+0080 to U+009F, and only REVIEWERS refuses a quote.

fn fits_auditor_setting(token: Str) -> Bool { is_trimmed(token) and not token.has_controls() }

// `part` is a reviewer's name or token.
fn fits_in_pair(part: Str) -> Bool {
  not part.is_empty() and is_trimmed(part) and not has_ascii_controls(part) and not part.has('"')
}

// A request's token is trimmed, so one that isn't would never match, and could pass for another.
fn is_trimmed(text: Str) -> Bool { text == text.trim() }

fn has_ascii_controls(text: Str) -> Bool { text.bytes.any(byte => byte is 0..=31 | 127) }

expect fits_in_pair("a\u{85}b") and not fits_auditor_setting("a\u{85}b")
expect fits_auditor_setting("a\"b") and not fits_in_pair("a\"b")
