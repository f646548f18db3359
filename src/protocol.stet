// The commands that clients send, and the frames that subscribers get. README.md describes them.
import ./terms {
  Declaration, Frame, Name, Payload, PayloadSize, Slack, Span, Start, Tick, header_size,
}

pub const max_line_size = 256

pub type Command =
  | clock
  | declare(topic: Name, declaration: Declaration)
  | publish(size: PayloadSize)
  | subscribe(topic: Name, link: Name, deadline: Span?, start: Start)

pub fn parse_command(line: [u8]) -> Command? {
  match (try line.utf8()).words().list() {
    ["clock"] => :clock
    ["declare", topic, largest, interval] => parse_declare(topic, largest, interval, "0")
    ["declare", topic, largest, interval, slack] => parse_declare(topic, largest, interval, slack)
    ["publish", size] => :publish(try parse_payload_size(size))
    ["subscribe", topic, link] => parse_subscribe(topic, link, none, :next)
    ["subscribe", topic, link, "latest"] => parse_subscribe(topic, link, none, :latest)
    ["subscribe", topic, link, deadline] =>
      parse_subscribe(topic, link, try parse_span(deadline), :next)
    ["subscribe", topic, link, deadline, "latest"] =>
      parse_subscribe(topic, link, try parse_span(deadline), :latest)
    else => none
  }
}

fn parse_declare(topic: Str, largest: Str, interval: Str, slack: Str) -> Command? {
  declaration = Declaration {
    largest: try parse_payload_size(largest),
    interval: try parse_span(interval),
    slack: try Slack.of(try slack.parse_digits(10)),
  }

  :declare(try Name.of(topic), declaration)
}

fn parse_subscribe(topic: Str, link: Str, deadline: Span?, start: Start) -> Command? {
  :subscribe(try Name.of(topic), try Name.of(link), deadline, start)
}

fn parse_payload_size(word: Str) -> PayloadSize? { PayloadSize.of(try word.parse_digits(10)) }

fn parse_span(word: Str) -> Span? { Span.of(try word.parse_digits(10)) }

pub fn encode_frame(sequence: u32, accepted_at: Tick, payload: Payload) -> Frame {
  claim result.size == header_size + payload.size and result[header_size..] == payload
  claim big_endian(result[..4]) == payload.size and big_endian(result[4..8]) == sequence
  claim big_endian(result[8..12]) == accepted_at % (1 << 32)

  var frame = List<u8>()
  frame.put_be32(u32(payload.size))
  frame.put_be32(sequence)
  frame.put_be32(u32.wrap(accepted_at))
  frame.extend(payload)
  frame
}

expect encode_frame(7, (1 << 32) + 9, ['h', 'i']) == "\0\0\0\x02\0\0\0\x07\0\0\0\x09hi"

expect parse_command("subscribe strain radio") == :subscribe("strain", "radio", none, :next)
expect parse_command("subscribe strain radio 3") == :subscribe("strain", "radio", 3, :next)

expect parse_command("subscribe strain radio latest")
  == :subscribe("strain", "radio", none, :latest)

expect parse_command("subscribe strain radio 3 latest") == :subscribe("strain", "radio", 3, :latest)
expect parse_command("subscribe strain latest") == :subscribe("strain", "latest", none, :next)

expect parse_command(
  "subscribe strain radio {each("0 latest", "Latest", "3 next", "latest latest")}"
) is none

expect parse_command("subscribe strain radio {each("0", "1000001", "soon")}") is none

expect parse_command("declare rig/strain-1 65536 1000000")
  == :declare("rig/strain-1", Declaration { largest: 65_536, interval: 1_000_000 })

expect parse_command("declare strain 65537 1") is none

expect parse_command("declare strain 8 {each("0", "-1", "1000001", "99999999999999999999")}")
  is none

expect parse_command("declare {each("a*", "é", "a".repeat(65))} 8 1") is none
expect parse_command(each("", "declare", "declare strain 8", "declare strain 8 1 1 1")) is none
expect parse_command("declare strain 8 1 0") == parse_command("declare strain 8 1")
expect parse_command("declare strain 8 1 {each("-1", "+1", "1.5", "1000001", "some")}") is none
expect parse_command("publish 0") == :publish(0)
expect parse_command("publish 65537") is none
