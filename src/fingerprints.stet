// Fingerprints, by which the second run tells whether something has changed since it was listed.
import codec
import sha256 { Sha256 }
import system
import ./clashes
import ./trees { Place }

// The first 128 bits of a SHA-256 hash, in hex.
pub type Fingerprint = Text where it.size == 32 and it.bytes.all(b => b is '0'..='9' | 'a'..='f')

// Covers the kind and the contents, and for a folder, every name and content below it. It leaves
// out times and modes, so that a `touch` or a restore from a backup doesn't void a decision.
pub fn fingerprint(place: Place) -> Fingerprint { codec.hex(digest(place)[..16]) }

fn digest(place: Place) -> [u8; 32] {
  kind = place.existing().kind
  var hash = Sha256()
  hash.add("{kind.name}:")
  match kind {
    :file => {
      file = place.folder.open(place.name)
      file.fail_if_changed(() => file.read_with(chunk => hash.add(chunk)))
    }
    :link => hash.add(clashes.link_text(place))
    :folder => {
      folder = place.folder.subfolder(place.name)
      for name in folder.list_names() {
        // No name has a slash, and a digest has a fixed size, so entries can't run together.
        hash.add(system.raw_name_bytes("{name}/"))
        hash.add(digest(Place { folder, name }))
      }
    }
    :pipe | :socket | :char_device | :block_device | :unknown => {}
  }

  hash.digest()
}
