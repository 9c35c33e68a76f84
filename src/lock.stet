// A lock gives up a key to one answer, and the key deciphers what's behind a riddle.
//
//   16 bytes  a random salt
//   16 bytes  the first half of the answer's digest, by which a right answer is known
//   16 bytes  the key, XORed with the digest's second half
//
// The digest is the HMAC-SHA-256 of the answer's normal form, with the salt as its key. Each lock
// has its own salt, so nothing shows that two answers are the same.
import sha256

pub type Key = [u8; 16]
pub type Salt = [u8; 16]

pub const size = 48

pub fn make(normal_form: Str, key: Key, salt: Salt) -> List<u8> {
  claim result.size == size

  digest = sha256.hmac_bytes(salt, normal_form)
  concat([salt, digest[..16], masked(key, digest[16..])])
}

pub fn open(lock: [u8], normal_form: Str) -> Key? {
  require lock.size == size

  digest = sha256.hmac_bytes(lock[..16], normal_form)
  if not sha256.constant_time_eq(digest[..16], lock[16..32]) { return none }
  masked(lock[32..], digest[16..])
}

fn masked(key: [u8], mask: [u8]) -> Key {
  require key.size == 16, mask.size == 16

  var result_key = [u8(0); 16]
  for i in 0..16 { result_key[i] = key[i] ^ mask[i] }
  result_key
}

// Enciphers or deciphers, by XOR with the HMAC-SHA-256 of each 32-byte block's number. Two texts
// that share a key would give each other away, so a key is only used for one.
pub fn cipher(key: Key, bytes: [u8]) -> List<u8> {
  claim result.size == bytes.size
  claim every at in 0..bytes.size { result[at] == bytes[at] ^ pad_of(key, at / 32)[at % 32] }

  var output = copy bytes, pad = [u8(0); 32]
  for at in 0..output.size {
    invariant at % 32 == 0 or pad == pad_of(key, at / 32)

    if at % 32 == 0 { pad = sha256.hmac_bytes(key, u64(at / 32).le_bytes()) }
    output[at] ^= pad[at % 32]
  }

  output
}

spec fn pad_of(key: Key, block: Size) -> [u8] { sha256.hmac_of(key, u64(block).le_bytes()) }

pub proof fn cipher_undoes_itself(key: Key, bytes: [u8]) {
  claim cipher(key, cipher(key, bytes)) == bytes
}

pub proof fn its_answer_opens_a_lock(normal_form: Str, key: Key, salt: Salt) {
  claim open(make(normal_form, key, salt), normal_form) == key
}
