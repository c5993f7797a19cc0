// Who may make an account.
import addr
import error
import net
import settings
import sha256
import system

// Only the key's hash is kept, so nothing that runs later has the key to show or to save.
pub type Admission = open | closed | by_key(hash: [u8; 32])

// `host` is where the server listens. Fails if JOIN_KEY is set to something that can't be a key.
pub fn from_settings(host: Str) -> Admission {
  // `settings.has` and `secret` take an empty value for an unset one, which would open sign-up.
  if Env.get_hidden("JOIN_KEY") is none {
    return if is_loopback(host) { :open } else { :closed }
  }

  key = settings.secret("JOIN_KEY")?.expose().exact_bytes() else []
  if not (16 <= key.size <= 200) { fail settings.invalid("JOIN_KEY", "must be 16 to 200 bytes") }
  :by_key(sha256.sha256(key))
}

// `net.is_loopback` leaves out the IPv6 spelling of an IPv4 address, as in ::ffff:127.0.0.1.
fn is_loopback(host: Str) -> Bool {
  net.is_loopback(host) or (addr.parse(host) is some(ip) and net.is_loopback("{ip.unmapped()}"))
}

expect ["127.0.0.1", "127.8.9.10", "localhost", "::1", "::ffff:127.0.0.1"].all(is_loopback)
expect not ["0.0.0.0", "::", "", "10.0.0.1", "128.0.0.1", "::ffff:0.0.0.0"].any(is_loopback)
expect not ["127.0.0.1.example.org", "2002:7f00:1::", "fe80::1"].any(is_loopback)

pub fn Admission.must_admit(self, offered_key: Str?) {
  claim if self is :by_key(hash) {
    succeeds == (offered_key is some(key) and sha256.sha256(key) == hash)
  }

  claim if self is :open { succeeds }
  claim if self is :closed { fails }

  match self {
    :open => {}
    :closed => fail error.forbidden("this server takes no sign-ups", code: "sign_up_closed")
    :by_key(hash) => {
      if not (offered_key is some(key) and sha256.constant_time_eq(sha256.sha256(key), hash)) {
        fail error.forbidden("the join key is missing or wrong", code: "bad_join_key")
      }
    }
  }
}
