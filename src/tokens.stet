// The stewards' tokens, and the line that signs one in.
import json
import settings
import server/config

const max_token_size = 507

pub const max_sign_in_size = "AUTH ".size + max_token_size

// Returns the token, if the line is AUTH and a token.
pub fn token_in(line: [u8]) -> Str? {
  ["AUTH", token] = (try line.utf8()).words().list() else return none
  token
}

fn can_sign_in(token: [u8]) -> Bool {
  line = concat(["AUTH ", token])
  line.size <= max_sign_in_size and token_in(line) is some(sent) and sent.bytes == token
}

pub fn from_env() -> config.Tokens {
  // This comes first, since the library doesn't say whose token it refuses.
  if settings.secret("STEWARDS") is some(setting) {
    for (name, token) in names_and_tokens(setting.expose().exact_bytes()) {
      if not can_sign_in(token) {
        fail config.invalid(
          "STEWARDS",
          "the token of {name} has to be 1 to {max_token_size} bytes of UTF-8, with no spaces, tabs or line breaks",
        )
      }
    }
  }

  config.tokens_from_env("STEWARDS")
}

// The library keeps only the tokens' hashes, so this reads its two forms again. What's malformed is
// left for it to refuse.
fn names_and_tokens(setting: [u8]) -> List<(Text, List<u8>)> {
  // If faulty JSON were read as pairs, a token would be taken for a name, and logged.
  if setting.has('"') or setting.trim_start().starts_with("\{") {
    owners = json.decode<Map<Text, Text>>(setting) catch _ { return [] }
    return owners.map((token, name) => (name, copy token.bytes))
  }

  setting.split(',').filter_map(pair => {
    (name, token) = pair.cut(':')
    (name.utf8_lossy(), copy try token)
  })
}
