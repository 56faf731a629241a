// Who may create workspaces. The operator decides, with the setting FOUNDER_KEY.
import error
import settings
import sha256

// Just the key's hash is kept, so that comparing it takes no longer for a better guess.
pub type Founders = anyone | with_key(hash: [u8; 32])

// `settings.secret` would take an empty key for an absent one, and so let anyone in.
pub fn from_settings() -> Founders {
  key = Env.get("FOUNDER_KEY") else return :anyone
  if key == "" { fail settings.invalid("FOUNDER_KEY", "can't be empty") }
  :with_key(sha256.sha256(key))
}

pub fn Founders.admit(self, sent_key: Text?) {
  :with_key(hash) = self else return
  if not (sent_key is some(key) and sha256.constant_time_eq(sha256.sha256(key), hash)) {
    fail error.forbidden("Creating a workspace needs the founder key.", code: "needs_founder_key")
  }
}
