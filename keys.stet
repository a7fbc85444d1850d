// Sums up a list's keys, so that a job can tell its list from another without holding the keys.

import sha256 { Sha256 }

pub type Digest = [u8; 32]

// Returns none if the items have no keys. Digests are saved, so how they're made mustn't change.
pub fn digest_of<Item>(items: [Item], key_of: (fn(Item) -> Text)?) -> Digest? {
  key_of_item = try key_of
  var hash = Sha256.new()
  for item in items {
    key = key_of_item(item)

    // The size says where the key ends, which tells "ab" and "c" from "a" and "bc".
    hash.add(u64(key.size).be_bytes())
    hash.add(key)
  }

  hash.digest()
}
