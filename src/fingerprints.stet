// A fingerprint stands for a message's text, so that a repeat can be recognized once that's gone.
import sha256 { Sha256 }
import ./folders { Folders, Spooled }
import ./names { Message }

// The first half of the SHA-256 of the text.
pub type Fingerprint = [u8; 16]

fn first_half(hash: Sha256) -> Fingerprint {
  digest = hash.digest()
  var half: Fingerprint = [0; 16]
  for at in 0..half.size { half[at] = digest[at] }
  half
}

pub fn of_spooled(spooled: Spooled) -> Fingerprint {
  var hash = Sha256.new()
  spooled.read_with(chunk => hash.add(chunk))
  first_half(hash)
}

pub fn of_held(inbox: Folders, message: Message) -> Fingerprint {
  var hash = Sha256.new()
  inbox.read_held(message, chunk => hash.add(chunk))
  first_half(hash)
}
