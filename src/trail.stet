// Locks a greeting behind riddles, and follows the trail back to it.
//
// A trail is the count of its riddles, in 2 bytes, and then its first stop. A riddle's stop is:
//
//   2 bytes        the length of its text
//   2 bytes        the count of its answers
//   n bytes        its text, in UTF-8
//   48 bytes each  a lock for each answer, all of which give the same key
//   the rest       the next stop, enciphered with that key
//
// The last stop is just the greeting. Each stop lies inside the one before, so knowing a later
// answer is no way around an earlier riddle. Numbers have their low byte first.
//
// If any riddle has a hint, every riddle's stop has this in front:
//
//   2 bytes        ff ff
//   2 bytes        the length of its hint, or 0 if it has none
//   n bytes        its hint, in UTF-8
//
// A program from before there were hints takes ff ff for a length that no chip could hold. So it
// finds the card unreadable at the first riddle, and not after some have been solved.
import cursor
import ./frame { Message }
import ./lock
import ./matching
import ./riddles { Riddle }

// The room that an answer is charged. It covers a lock, and the numbers above.
const answer_bytes = 64

const hint_mark: u16 = 0xffff

pub fn room_needed(greeting: Str, riddles: [Riddle]) -> Int {
  claim result == greeting.size + charge_for(riddles)

  greeting.size + riddles.sum(
    riddle => riddle.text.size + (riddle.hint?.size else 0) + answer_bytes * riddle.answers.size
  )
}

spec fn charge_for(riddles: [Riddle]) -> Int {
  riddles.sum(riddle => riddle.text.size + hint_size(riddle) + 64 * riddle.answers.size)
}

spec fn hint_size(riddle: Riddle) -> Int {
  if riddle.hint is some(hint) { hint.size } else { 0 }
}

// Returns what's to be worn into the chip.
pub fn hide(greeting: Str, riddles: [Riddle]) -> Message uses Random.bytes {
  require every riddle in riddles { riddle.answers.size > 0 }
  require room_needed(greeting, riddles) <= 65_535

  claim result.bytes().size <= room_needed(greeting, riddles)
  claim if riddles.is_empty() { result == :greeting(greeting) } else { result is :trail(_) }

  if riddles.is_empty() { return :greeting(greeting) }
  has_hints = riddles.any(riddle => riddle.hint is not none)
  var stop = copy greeting.bytes
  for at, riddle in reverse riddles {
    invariant stop.size + 2 * (riddles.size - at) <= greeting.size + charge_for(riddles[at..])

    stop = locked_behind(riddle, stop, has_hints)
  }

  :trail(concat([u16(riddles.size).le_bytes(), stop]))
}

// The key has to come straight from the system. The chip's serial number is in the card file.
fn locked_behind(riddle: Riddle, next: [u8], has_hints: Bool) -> List<u8> {
  claim result.size
    == 4
      + riddle.text.size
      + lock.size * riddle.answers.size
      + next.size
      + if has_hints { 4 + hint_size(riddle) } else { 0 }
  claim before lock.cipher(key, _) {
    any Random.bytes returned drawn { drawn == key }
  }

  key = random_block()
  var stop = List<u8>()
  if has_hints {
    hint = riddle.hint else ""
    stop.put_le16(hint_mark)
    stop.put_le16(u16(hint.size))
    stop.extend(hint)
  }

  stop.put_le16(u16(riddle.text.size))
  stop.put_le16(u16(riddle.answers.size))
  stop.extend(riddle.text)
  for answer in riddle.answers {
    stop.extend(lock.make(matching.normal_form(answer), key, random_block()))
  }

  stop.extend(lock.cipher(key, next))
  stop
}

fn random_block() -> [u8; 16] {
  var block = [u8(0); 16]
  block[..].copy_from(Random.bytes(16))
  block
}

// How far along the trail the recipient has come.
pub type Stop = riddle(Gate) | greeting(Text)

// A riddle that has yet to be answered.
pub type Gate {
  pub readonly number: Size,
  pub readonly count: Size,
  pub readonly text: Text,
  pub readonly hint: Text?,
  locks: List<List<u8>>,
  behind: List<u8>,
}

pub fn Stop.text(self) -> Str {
  // The claims about what's printed rest on this.
  claim if self is :greeting(text) { result == text }
  claim if self is :riddle(gate) { result == gate.text }

  match self {
    :riddle(gate) => gate.text
    :greeting(text) => text
  }
}

// The bytes aren't a trail. Wear can't cause this, since the frame's checksum covers all of them.
pub data Malformed {}

pub data WrongAnswer { number: Size, hint: Text? }

// Gives each riddle its answer, until the riddles or the answers run out.
pub fn follow(message: Message, answers: [List<u8>]) -> Stop fails Malformed | WrongAnswer {
  claim if message is :greeting(text) { succeeds and result == :greeting(text) }

  // The hint that comes with a wrong answer is that of the riddle which it didn't open.
  claim if fails WrongAnswer(wrong) {
    last Gate.open(gate, _) returned none
      and wrong.number == gate.number
      and wrong.hint == gate.hint
  }

  var stop = first_stop(message)
  for answer in answers {
    :riddle(gate) = stop else break
    stop = gate.open(answer) else fail WrongAnswer { number: gate.number, hint: gate.hint }
  }

  stop
}

// Returns what's behind the riddle, or none if the answer is wrong.
pub fn Gate.open(self, answer: [u8]) -> Stop? fails Malformed {
  normal_form = matching.normal_form(try answer.utf8())
  for each in @locks {
    if lock.open(each, normal_form) is some(key) {
      return read_stop(lock.cipher(key, @behind), @number + 1, @count)
    }
  }

  none
}

pub proof fn opening_ignores_the_hint(gate: Gate, hint: Text?, answer: [u8]) {
  claim (Gate { ..gate, hint }.open(answer) catch _ { none })
    == (gate.open(answer) catch _ { none })
}

fn first_stop(message: Message) -> Stop fails Malformed {
  match message {
    :greeting(text) => :greeting(text)
    :trail(bytes) => {
      count = bytes.le16(0) else fail Malformed {}
      read_stop(bytes[2..], 1, count)
    }
  }
}

fn read_stop(bytes: [u8], number: Size, count: Size) -> Stop fails Malformed {
  if number > count { return :greeting(bytes.utf8() else fail Malformed {}) }

  var fields = cursor.new(bytes)
  {
    hint = read_hint(edit fields)
    length = Int(fields.le16())
    answers = Int(fields.le16())
    text = fields.bytes(length).utf8() else fail Malformed {}
    locks = fields.bytes(answers * lock.size).chunks(lock.size).map(each => copy each)
    Stop.riddle(Gate { number, count, text, hint, locks, behind: fields.rest })
  } catch cursor.Error(_) {
    fail Malformed {}
  }
}

fn read_hint(edit fields: cursor.Cursor) -> Text? {
  if fields.rest.le16(0) != hint_mark { return none }
  _ = fields.le16()
  length = Int(fields.le16())
  if length == 0 { return none }
  fields.bytes(length).utf8() else fail Malformed {}
}
