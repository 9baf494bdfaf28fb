// Seals a passphrase, and sends it. This module alone can see inside one, and each place that does
// says `reveal`. Its other part, detector.stet, only answers whether a text has a passphrase in it.
part detector

import net
import ./bus { Bus }

pub sealed Hidden to Bus.unlock
pub type Passphrase = Hidden<Text>

// Only claims can call this, so it gives the program no way to read a passphrase.
pub spec fn text_of(passphrase: Passphrase) -> Str { revealed(passphrase) }

fn revealed(passphrase: Passphrase) -> Str { reveal passphrase }

pub fn seal(take text: Text) -> Passphrase {
  claim text_of(result) == text

  Hidden(text)
}

pub fn are_same(a: Passphrase, b: Passphrase) -> Bool { reveal a == reveal b }

// Numbers the different passphrases from 0, so that other modules can keep something for each.
pub type Numbering { numbers: Hidden<Map<Text, Int>> }

pub fn Numbering.new() -> Numbering { Numbering { numbers: Hidden(Map<Text, Int>()) } }

pub fn Numbering.number_of(edit self, passphrase: Passphrase) -> Int {
  edit numbers = reveal @numbers
  next = numbers.size
  numbers.get_or_insert(reveal passphrase, next)
}

// This is the only place where a passphrase leaves the program.
pub fn send_unlock(connection: net.Conn, header: Str, passphrase: Passphrase) {
  connection.add("{header} UNLOCK {reveal passphrase}\n")
}

pub fn is_unlock_with(passphrase: Passphrase, request: [u8]) -> Bool {
  claim result == (request == "UNLOCK ".bytes + text_of(passphrase).bytes)

  request == "UNLOCK {reveal passphrase}".bytes
}
