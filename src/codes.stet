// The codes that leads hand out. A code is its workspace's id, a dot and a secret, and only its
// hash is stored.
import codec
import sha256

pub type CodeHash = [u8; 32]

pub fn new_code(workspace_id: Str) -> Text { "{workspace_id}.{codec.hex(Random.bytes(16))}" }

pub fn hash(code: Str) -> CodeHash { sha256.sha256(code) }

pub fn workspace_id(code: Str) -> Str { code.cut('.').0 }
