// Parses the lines that clients send. README.md describes them.
import ./board { Payload }
import ./ledger { WriteOff }
import ./limits { Amount, Scope }
import ./members { Name }

const max_payload_size = 64 << 10
pub const max_line_size = "CALL ".size + max_payload_size

pub type Command =
  | join(name: Name, code: Text?)
  | login(name: Name, token: Text)
  | call(job: Payload)
  | work
  | done(answer: Payload)
  | favors
  | standing(worker: Name)
  | refuse(other: Name)
  | accept(other: Name)
  | refused
  | limit(scope: Scope, amount: Amount?)
  | limits
  | room(worker: Name)
  | forgive(debtor: Name, most: WriteOff)

pub fn parse(line: [u8]) -> Command? {
  match (try line.utf8()).cut(' ') {
    ("JOIN", some(rest)) => {
      (name, code) = rest.cut(' ')
      :join(try Name.of(name), code)
    }
    ("LOGIN", some(rest)) => {
      (name, token) = rest.cut(' ')
      :login(try Name.of(name), try token)
    }
    ("CALL", text) => :call(try parse_payload(text else ""))
    ("WORK", none) => :work
    ("DONE", text) => :done(try parse_payload(text else ""))
    ("FAVORS", none) => :favors
    ("STANDING", some(worker)) => :standing(try Name.of(worker))
    ("REFUSE", some(other)) => :refuse(try Name.of(other))
    ("ACCEPT", some(other)) => :accept(try Name.of(other))
    ("REFUSED", none) => :refused
    ("LIMIT", some(rest)) => {
      (scope, amount) = rest.cut(' ')
      if amount == "off" { return :limit(try Scope.of(scope), none) }
      :limit(try Scope.of(scope), try Amount.of(try parse_number(try amount)))
    }
    ("LIMITS", none) => :limits
    ("ROOM", some(worker)) => :room(try Name.of(worker))
    ("FORGIVE", some(rest)) => {
      (debtor, most) = rest.cut(' ')
      :forgive(try Name.of(debtor), try WriteOff.of(try parse_number(try most)))
    }
    else => none
  }
}

// A number has just one spelling, with no plus sign or leading zero.
fn parse_number(text: Str) -> Int? {
  number = try text.to_int()
  if text == "{number}" { number } else { none }
}

// A payload is passed on to another member, whose client might take a control character such as CR,
// or one of Unicode's separators, for the end of a line, and the rest for a message from the relay.
fn parse_payload(text: Str) -> Payload? {
  for char in text.chars {
    if Int(char) is 0..=0x1f | 0x7f..=0x9f | 0x2028 | 0x2029 { return none }
  }

  Frozen.of(Text(text))
}

expect parse("JOIN ann-2") == :join("ann-2", none)
expect parse("JOIN a b") == :join("a", "b")
expect parse("LOGIN ann 0f") == :login("ann", "0f")
expect parse("CALL  2 × 3 ") is some(:call(job)) and job == Frozen.of(" 2 × 3 ")
expect parse("DONE") is some(:done(answer)) and answer.is_empty()
expect parse("LIMIT * 0") == :limit("*", 0)
expect parse("LIMIT off 1000000") == :limit("off", 1_000_000)
expect parse("LIMIT bob off") == :limit("bob", none)
expect parse("FORGIVE bob 1") == :forgive("bob", 1)
expect parse("FORGIVE 7 1000000") == :forgive("7", 1_000_000)

expect parse(each("", "JOIN", "JOIN ", "JOIN Ann", "JOIN A b", "join ann", "LOGIN ann")) is none
expect parse("JOIN {"a".repeat(33)}") is none
expect parse(each("WORK now", "DONE 6\rLOST bob", "CALL a\u{2028}b")) is none
expect parse(each("REFUSE", "REFUSE a b", "ACCEPT ", "ACCEPT Ann", "REFUSED ann")) is none
expect parse("LIMIT bob {each("", "00", "+1", "-0", "1_0", "1 ", " 1", "1 2", "OFF")}") is none
expect parse("LIMIT bob {"9".repeat(30)}") is none
expect parse(each("LIMIT", "LIMIT *", "LIMIT  1", "LIMIT ** 1", "LIMITS ann", "ROOM")) is none
expect parse("FORGIVE bob {each("", "+1", "1_0", "1 ", " 1", "1 2", "9".repeat(30))}") is none
expect parse(concat(["CALL ", [0xff]])) is none
