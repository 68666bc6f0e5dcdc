// Parses a line into a request. Every number's range is checked here, where it comes in.
import time
import ./access { Role }
import ./names { Name }
import ./refusal { Refusal }
import ./tags { Code, Interval, Tag }

pub type Request = register_tag(Name, Tag) | list_tags

pub fn parse_login(line: [u8]) -> (Role, Text) {
  ["LOGIN", role, token] = words_of(line) else fail Refusal.denied
  (Role.from_name(role) else fail Refusal.denied, token)
}

// Parses a line from a researcher.
pub fn parse_request(line: [u8]) -> Request {
  match words_of(line) {
    ["TAG", name, species, code, interval, fitted, expires] => {
      :register_tag(parse_name(name), parse_tag(species, code, interval, fitted, expires))
    }
    ["TAGS"] => :list_tags
    ["TAG" | "TAGS", ..] => fail Refusal.args
    else => fail Refusal.unknown
  }
}

fn words_of(line: [u8]) -> List<Str> { (line.utf8() else fail Refusal.unknown).words().list() }

fn parse_tag(species: Str, code: Str, interval: Str, from: Str, to: Str) -> Tag {
  fitted = parse_time(from)
  expires = parse_time(to)
  if expires <= fitted { fail Refusal.order }
  Tag {
    species: parse_name(species),
    code: parse_code(code),
    interval: parse_interval(interval),
    fitted,
    expires,
  }
}

fn parse_name(word: Str) -> Name { Name.of(word) else fail Refusal.name }

fn parse_code(word: Str) -> Code {
  u32.of(word.to_int() else fail Refusal.code) else fail Refusal.code
}

fn parse_interval(word: Str) -> Interval {
  Interval.of(Duration.from_ms(word.to_int() else fail Refusal.interval)) else fail Refusal.interval
}

fn parse_time(word: Str) -> Moment { time.parse(word) else fail Refusal.time }
