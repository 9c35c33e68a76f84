import codec

// These were worked out with Python's hmac module.
test "the format of a lock, and of enciphered text" {
  expect codec.hex(make("piano", [1; 16], [2; 16]))
    == "02020202020202020202020202020202"
      + "3d38e421fe018126c3263ee238aec382"
      + "28e44f8f68ac279029d89d43c45ad889"
  expect codec.hex(cipher([1; 16], "Happy birthday, Rosa, and many more!"))
    == "76fbc3e7133727de3660c958150f130afc0b063dba760eda14085ed95dab7bf10d0fede5"
}

test "a lock opens to its own answer, and to no other" (
  answer: Text,
  other: Text,
  key: Key,
  salt: Salt,
) {
  lock = make(answer, key, salt)
  expect open(lock, answer) == key
  for wrong in [other, answer + "\0", answer + answer, answer.first_bytes(answer.size - 1)] {
    if wrong != answer { expect open(lock, wrong) is none }
  }
}

test "all of a long answer counts" {
  long = "x".repeat(100_000)
  expect open(make(long + "a", [1; 16], [2; 16]), long + "b") is none
}

test "deciphering undoes enciphering" (key: Key, bytes: List<u8>) {
  expect cipher(key, cipher(key, bytes)) == bytes
}

test "no block of the longest text is enciphered like another" {
  blocks = cipher([0; 16], List.filled(32_768, u8(0))).chunks(32).map(block => copy block)
  expect Set.of(blocks).size == 1024
}
