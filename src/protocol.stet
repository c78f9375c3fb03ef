// Parses the lines that clients send. README.md describes them.
import ./members { Name }

pub const max_line_size = 256

pub type Command = join(name: Name) | login(name: Name, token: Text)

pub fn parse(line: [u8]) -> Command? {
  match (try line.utf8()).split(' ').list()[..] {
    ["JOIN", name] => :join(try Name.of(name))
    ["LOGIN", name, token] => :login(try Name.of(name), token)
    else => none
  }
}

expect parse("JOIN ann-2") == :join("ann-2")
expect parse("LOGIN ann 0f") == :login("ann", "0f")
expect parse(each("", "JOIN", "JOIN ", "JOIN Ann", "JOIN a b", "join ann", "LOGIN ann")) is none
expect parse("JOIN {"a".repeat(33)}") is none
