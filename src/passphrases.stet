// The only module that can see inside a passphrase.

pub sealed Hidden
pub type Passphrase = Hidden<Text>

pub fn seal(take text: Text) -> Passphrase { Hidden(text) }

pub fn are_same(a: Passphrase, b: Passphrase) -> Bool { reveal a == reveal b }
