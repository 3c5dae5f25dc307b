// Parses a line into a command. README.md describes the protocol.

pub type Command = tanks | status

// Returns none if the line isn't a command.
pub fn parse(line: [u8]) -> Command? {
  match (try line.utf8()).words().list() {
    ["TANKS"] => :tanks
    ["STATUS"] => :status
    else => none
  }
}
