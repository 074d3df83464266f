// Who may do what. One team shares all of the data, and a caller's token gives them a role.
import settings
import server/auth
import server/config
import server/http
import server/verbs

// Each role may also do what the lower ones may.
pub const developer = 0   // reads everything
pub const builder = 1     // posts results
pub const maintainer = 2  // defines the matrix, and accepts rules

pub type Developer = http.SignedIn<Text>
pub type Builder = verbs.HasRole<Text, builder>
pub type Maintainer = http.Staff<Text>

pub type Team { maintainers: config.Tokens, builders: config.Tokens, developers: config.Tokens }

pub fn Team.from_settings() -> Team {
  maintainers = config.tokens_from_env("MAINTAINER_TOKENS")
  builders = if settings.has("BUILDER_TOKENS") {
    config.tokens_from_env("BUILDER_TOKENS")
  } else {
    config.empty_tokens()
  }

  developers = if settings.has("DEVELOPER_TOKENS") {
    config.tokens_from_env("DEVELOPER_TOKENS")
  } else {
    config.empty_tokens()
  }

  // A token in two lists would give someone a higher role than the operator meant to.
  if builders.overlaps(maintainers) {
    fail settings.invalid("BUILDER_TOKENS", "has a token that another role has too")
  }

  if developers.overlaps(maintainers) or developers.overlaps(builders) {
    fail settings.invalid("DEVELOPER_TOKENS", "has a token that another role has too")
  }

  Team { maintainers, builders, developers }
}

pub fn Team.sign_in(self, request: http.SignInRequest) -> auth.SignIn<Text> {
  if auth.verify_token(request.bearer(), @maintainers) is some(proof) {
    return auth.by_proof(proof, maintainer)
  }

  if auth.verify_token(request.bearer(), @builders) is some(proof) {
    return auth.by_proof(proof, builder)
  }

  auth.by_proof(auth.verify_token(request.bearer(), @developers), developer)
}
