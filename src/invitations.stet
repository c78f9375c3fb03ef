// The codes with which the host lets people join. The members' tables say which have been used.
import io

pub type Code = Text where is_code(it)

fn is_code(text: Str) -> Bool {
  16 <= text.size <= 64 and text.bytes.all(byte => byte is 'a'..='z' | '0'..='9' | '-')
}

// Anyone may join an open relay.
pub type Admission = open | invited(codes: Set<Code>)

// This leaves out the line itself, which may be most of a code.
pub type BadLine { number: Int }

pub BadLine is Shown {
  fn text(self) -> LogLine { "line {@number} isn't 16 to 64 of a-z, 0-9 and -" }
}

pub fn read(file: Path) -> Set<Code> {
  var codes = Set<Code>()
  for index, line in io.read_text(file).lines() {
    if line.is_empty() { continue }
    codes.add(Code.of(line) else fail BadLine { number: index + 1 })
  }

  codes
}
