// The only module that can see inside a passphrase.
import ./bus { Bus }

pub sealed Hidden to Bus.unlock
pub type Passphrase = Hidden<Text>

pub fn seal(take text: Text) -> Passphrase { Hidden(text) }

pub fn are_same(a: Passphrase, b: Passphrase) -> Bool { reveal a == reveal b }
