// What clients send. README.md describes each command.
import ./terms { Declaration, Name, PayloadSize, Span }

pub const max_line_size = 256

pub type Command =
  | clock
  | declare(topic: Name, declaration: Declaration)
  | publish(size: PayloadSize)

pub fn parse_command(line: [u8]) -> Command? {
  match (try line.utf8()).words().list() {
    ["clock"] => :clock
    ["declare", topic, largest, interval] => {
      declaration = Declaration {
        largest: try parse_payload_size(largest),
        interval: try parse_span(interval),
      }

      :declare(try Name.of(topic), declaration)
    }
    ["publish", size] => :publish(try parse_payload_size(size))
    else => none
  }
}

fn parse_payload_size(word: Str) -> PayloadSize? { PayloadSize.of(try word.parse_digits(10)) }

fn parse_span(word: Str) -> Span? { Span.of(try word.parse_digits(10)) }

expect parse_command("declare rig/strain-1 65536 1000000")
  == :declare("rig/strain-1", Declaration { largest: 65_536, interval: 1_000_000 })

expect parse_command("declare strain 65537 1") is none

expect parse_command("declare strain 8 {each("0", "-1", "1000001", "99999999999999999999")}")
  is none

expect parse_command("declare {each("a*", "é", "a".repeat(65))} 8 1") is none
expect parse_command(each("", "declare", "declare strain 8", "declare strain 8 1 1")) is none
expect parse_command("publish 0") == :publish(0)
expect parse_command("publish 65537") is none
