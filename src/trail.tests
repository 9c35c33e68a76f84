import codec

const hunt: List<Riddle> = [
  Riddle { text: "What has keys?", answers: ["piano", "a piano"] },
  Riddle { text: "Where did we meet?", answers: ["café"] },
]

fn given(answers: [Text]) -> List<List<u8>> { answers.map(answer => copy answer.bytes) }

test "each answer brings the next riddle, and the last the greeting" {
  message = hide("Hooray!", hunt)
  expect follow(message, []) is :riddle(Gate { number: 1, count: 2, text: "What has keys?", .. })
  expect follow(message, given([each("piano", " A  PIANO")]))
    is :riddle(Gate { number: 2, count: 2, text: "Where did we meet?", .. })
  expect follow(message, given(["piano", "CAFE\u{301}"])) == :greeting("Hooray!")
  expect follow(message, given(["piano", "café", "left over"])) == :greeting("Hooray!")
}

// A separate program made this from the format's description. Cards like it will have been sent, so
// never make it again to get this to pass.
test "a trail in the first format still opens" {
  hex = "0200050002004b6579733f60390f1a685c5c91f7bdbf28915af28907951a11dd9d7024cffcac743ba3e458b6"
    + "edb93970640782d34de41937b9c3863f23fa5e14fd93d7c19c270c978b28280a3983e24d40d4bf9c977a19e8"
    + "48c1d09f9bee562451aa77546f7d3bb97ab48af54f9722e8e05e9ca503ce1236d899d53001a0869f2109f88e"
    + "10430f788f87a73ff5b271e4650bd2a17dd4a7ad55de36f075930fccd8e4f88e145e9c3534359c3e"
  message = Message.trail(codec.from_hex(hex) else panic("that isn't hex"))
  first = each("piano", "a piano")
  expect follow(message, []).text() == "Keys?"
  expect follow(message, given([first])).text() == "Where?"
  expect follow(message, given([first, "Café Straße"])) == :greeting("Hooray!")
}

// This was made in the same way, and mustn't be made again either.
test "a trail in the first format with hints still opens" {
  hex = "0200ffff0000050001004b6579733f64e1724f85b60b5ab89fd7ecb37e0f60dd34fdc7be2945a3cd3e74b69f"
    + "5e1613e01a3459ab20143b0c3d64d7b6a7b854ef1a0a8f6b0cc7fef4ab4f51d8eb43e6dac60397659f48d105"
    + "79be4864d825c6f565735c60ce839bda3072c607a65a529d287cde2dbe49cde3dbce96dfd0544aa87986607c"
    + "f981e7b493d80109a07af9"
  message = Message.trail(codec.from_hex(hex) else panic("that isn't hex"))
  expect follow(message, given(["park"])) fails WrongAnswer { number: 1, hint: none }
  expect follow(message, given(["piano"])).text() == "Where?"
  expect follow(message, given(["piano", "x"])) fails WrongAnswer { number: 2, hint: "Près d'ici" }
  expect follow(message, given(["piano", "park"])) == :greeting("Hooray!")
}

const hinted_hunt: List<Riddle> = [hunt[0], Riddle { ..hunt[1], hint: "You spilled your coffee." }]

test "a trail is in the first format, unless any of its riddles has a hint" {
  expect hide("Hooray!", hunt).bytes()[..7] == [2, 0, 14, 0, 2, 0, 'W']
  expect hide("Hooray!", hinted_hunt).bytes()[..7] == [2, 0, 0xff, 0xff, 0, 0, 14]
}

test "the first wrong answer is reported" {
  message = hide("Hooray!", hunt)
  expect follow(message, given(["café", "piano"])) fails WrongAnswer { number: 1, hint: none }
  expect follow(message, given(["", "café"])) fails WrongAnswer { number: 1, hint: none }
  expect follow(message, given(["piano", "cafe", "café"])) fails WrongAnswer {
    number: 2,
    hint: none,
  }
}

test "an answer that isn't UTF-8 is wrong, even if U+FFFD is right" {
  message = hide("Hooray!", [Riddle { text: "Why?", answers: ["caf\u{fffd}", "caf"] }])
  expect follow(message, [['c', 'a', 'f', 0xe9]]) fails WrongAnswer { number: 1, hint: none }
}

test "a greeting with no riddles is left as it is, and ignores any answers" {
  expect hide("Hooray!", []) == :greeting("Hooray!")
  expect follow(:greeting("Hooray!"), [[0xff]]) == :greeting("Hooray!")
}

test "an answer takes 64 bytes of room, whatever its length" {
  expect room_needed("Hooray!", hunt) == 7 + 14 + 18 + 3 * 64
  expect room_needed("é", [Riddle { text: "é", answers: ["x".repeat(1000)] }]) == 68
}

test "a hint takes just its own bytes of room" {
  expect room_needed("é", [Riddle { text: "é", answers: ["x"], hint: "é!" }]) == 71
}

// There are few words, so that riddles often share an answer. Each has two spellings that match.
table Word | written: Str | typed: Str {
  piano    | "a piano"    | "APIANO"
  cafe     | "cafe"       | "Cafe"
  accented | "café"       | "CAFE\u{301}"
  five     | "5"          | "\u{200e}5"
  minus    | "-5"         | "- 5"
}

data Draft { text: Text, first: Word, others: List<Word>, clue: Text? }

// A hint is never empty.
fn Draft.hint(self) -> Text? { @clue.map(clue => "Try {clue}") }

fn Draft.words(self) -> List<Word> { [@first] + @others.first_items(5) }

test "at every riddle of any trail, just its own answers open it" (
  greeting: Text,
  drafts: List<Draft>,
) {
  set_time_limit(120s)
  riddles = drafts.map(draft => Riddle {
    text: draft.text,
    answers: draft.words().map(word => copy word.written),
    hint: draft.hint(),
  })

  if room_needed(greeting, riddles) > 32_757 { return }
  message = hide(greeting, riddles)
  expect message.bytes().size <= room_needed(greeting, riddles)

  var stop = follow(message, [])
  for at, draft in drafts {
    :riddle(gate) = copy stop else panic("the greeting came early")
    expect gate.number == at + 1 and gate.count == drafts.size and gate.text == draft.text
    expect gate.hint == draft.hint()
    stop = gate.open(draft.first.written) else panic("the riddle didn't open")
    for word in Word.all {
      expect gate.open(word.typed) == if draft.words().has(word) { some(stop) } else { none }
    }
  }

  expect stop == :greeting(greeting)
}

test "bytes that aren't a trail are refused" {
  whole = hide("Hooray!", hunt).bytes()
  for end in 0..2 + 4 + 14 + 2 * 48 { expect follow(:trail(whole[..end]), []) fails Malformed {} }
  expect follow(:trail([1, 0, 1, 0, 0, 0, 0xff]), []) fails Malformed {}
}

test "a hint that's cut short or isn't UTF-8 is refused" {
  var bytes: List<u8> = [1, 0, 0xff, 0xff, 1, 0, 'a', 1, 0, 0, 0, '?']
  expect follow(:trail(bytes), []) is :riddle(Gate { text: "?", hint: "a", .. })
  for end in 0..bytes.size { expect follow(:trail(bytes[..end]), []) fails Malformed {} }
  bytes[6] = 0xff
  expect follow(:trail(bytes), []) fails Malformed {}
}

test "a forged trail causes no panic" (at: u8, byte: u8) {
  var bytes = copy hide("Hooray!", each(hunt, hinted_hunt)).bytes()
  bytes[at % bytes.size] = byte
  _ = follow(:trail(bytes), given(["piano", "café"])) catch _ {}
}

// These look at a trail as a snoop would, who has read it from the card file's wear counts.

// It's as regular as it can be, so that any pattern which got through would show.
const monotone: List<Riddle> = [
  Riddle { text: "aaaaaaaaaaaaaaaa", answers: ["aaaaaaaa", "aaaaaaaa"] },
  Riddle { text: "aaaaaaaaaaaaaaaa", answers: ["aaaaaaaa"] },
  Riddle { text: "aaaaaaaaaaaaaaaa", answers: ["aaaaaaaa"] },
]

// Returns all that follows a riddle's text, in a new trail whose earlier riddles were answered.
fn unanswered_part(answered: Size, hint: Text?) -> List<u8> {
  riddles = monotone.map(riddle => Riddle { ..riddle, hint })
  stop = follow(hide("a".repeat(100), riddles), given(List.filled(answered, "aaaaaaaa")))
  :riddle(gate) = stop else panic("the greeting came early")
  gate.locks.join([]) + gate.behind
}

test "every bit after an unanswered riddle is as likely to be 1 as 0" {
  answered = each(0..3)
  hint: Text? = each(none, "a".repeat(16))
  parts = List.filled_by(400, _ => unanswered_part(answered, hint))
  for bit in 0..8 * parts[0].size {
    expect 120 < parts.count(part => (part[bit / 8] >> (bit % 8)) & 1 == 1) < 280
  }
}

test "nothing after an unanswered riddle is repeated, in its own trail or in another" {
  answered = each(0..3)
  hint: Text? = each(none, "a".repeat(16))
  var seen = Set<u64>()
  for _ in 0..20 {
    part = unanswered_part(answered, hint)
    for at in 0..=part.size - 8 { expect seen.add(part.load_le64(at)) }
  }
}

fn key_of(gate: Gate, answer: Str) -> lock.Key {
  lock.open(gate.locks[0], answer) else panic("that's the wrong answer")
}

test "neither a later answer nor any of the card's own bytes is a way around a riddle" {
  message = hide("Hooray!", hunt)
  bytes = message.bytes()
  :riddle(first) = follow(message, []) else panic("the greeting came early")
  :riddle(second) = follow(message, given(["piano"])) else panic("the greeting came early")
  expect key_of(first, "piano") != key_of(second, "cafe\u{301}")

  for at in 0..=bytes.size - lock.size {
    expect lock.open(bytes[at..at + lock.size], "cafe\u{301}") is none
  }

  // A key isn't left in the open, or masked by something else that's on the card.
  key = key_of(first, "piano")
  blocks = List.filled_by(bytes.size - 15, at => bytes.load_le64(at)) + [0]
  for block in blocks { expect not blocks.has(block ^ key.load_le64(0)) }
}
