// The codes that assistants sign in with. Only a code's hash is saved.
import codec
import sha256

pub data CodeHash { digest: [u8; 32] }

pub fn new_code() -> Text { codec.hex(Random.bytes(16)) }

pub fn hash(code: Str) -> CodeHash { CodeHash { digest: sha256.sha256(code.lower_ascii()) } }
