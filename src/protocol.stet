// Parses a line into a request. README.md lists them.
import ./names { StandardName }
import ./refusal { Refusal }

pub type DeskRequest = | add_standard(StandardName)

pub fn parse_desk_request(line: [u8]) -> DeskRequest {
  match line.utf8_lossy().words().list() {
    ["STANDARD", name] => :add_standard(parse_standard(name))
    else => fail Refusal.bad_command
  }
}

fn parse_standard(word: Str) -> StandardName { StandardName.of(word) else fail Refusal.bad_name }
