// Who may make an account.
import error
import settings
import sha256
import system

// Only the key's hash is kept, so nothing that runs later has the key to show or to save.
pub type Admission = open | by_key(hash: [u8; 32])

// Fails if JOIN_KEY is set to something that can't be a key.
pub fn from_settings() -> Admission {
  // `settings.has` and `secret` take an empty value for an unset one, which would open sign-up.
  if Env.get_hidden("JOIN_KEY") is none { return :open }

  key = settings.secret("JOIN_KEY")?.expose().exact_bytes() else []
  if not (16 <= key.size <= 200) { fail settings.invalid("JOIN_KEY", "must be 16 to 200 bytes") }
  :by_key(sha256.sha256(key))
}

pub fn Admission.must_admit(self, offered_key: Str?) {
  match self {
    :open => {}
    :by_key(hash) => {
      if not (offered_key is some(key) and sha256.constant_time_eq(sha256.sha256(key), hash)) {
        fail error.forbidden("the join key is missing or wrong", code: "bad_join_key")
      }
    }
  }
}
