// Parses a line into a request. Every number's range is checked here, where it comes in.
import time
import ./access { Role }
import ./coverage { Span, Window }
import ./names { Name }
import ./pulses { Bearing, Detection, Reception, Signal }
import ./refusal { Refusal }
import ./sites { Latitude, Longitude, Receiver, Site }
import ./state { Record }
import ./tags { Code, Interval, Tag }

pub type Request =
  | register(Name, Record)
  | amend(Name, Record)
  | ignore(receiver: Name, window: Window)
  | unignore(receiver: Name, window: Window)
  | ask(Question)

pub type Question =
  | tags
  | sites
  | receivers
  | coverage(receiver: Name)
  | ignored(receiver: Name)
  | visits(tag: Name)
  | stopovers(tag: Name)
  | fallen
  | stays(Window)
  | season(Window)

pub type Message = hit(Detection) | listened(Span)

pub fn parse_login(line: [u8]) -> (Role, Text) {
  ["LOGIN", role, token] = words_of(line) else fail Refusal.denied
  (Role.from_name(role) else fail Refusal.denied, token)
}

// Parses a line from a researcher.
pub fn parse_request(line: [u8]) -> Request {
  words = words_of(line)
  match words {
    ["TAGS"] => :ask(:tags)
    ["SITES"] => :ask(:sites)
    ["RECEIVERS"] => :ask(:receivers)
    ["COVERAGE", receiver] => :ask(:coverage(parse_name(receiver)))
    ["IGNORED", receiver] => :ask(:ignored(parse_name(receiver)))
    ["VISITS", tag] => :ask(:visits(parse_name(tag)))
    ["STOPOVERS", tag] => :ask(:stopovers(parse_name(tag)))
    ["FALLEN"] => :ask(:fallen)
    ["STAYS", from, to] => :ask(:stays(parse_window(from, to)))
    ["SEASON", from, to] => :ask(:season(parse_window(from, to)))
    ["IGNORE", receiver, from, to] => :ignore(parse_name(receiver), parse_window(from, to))
    ["UNIGNORE", receiver, from, to] => :unignore(parse_name(receiver), parse_window(from, to))
    [
      "TAGS" | "SITES" | "RECEIVERS" | "COVERAGE" | "VISITS" | "STOPOVERS" | "FALLEN" | "STAYS"
        | "SEASON" | "IGNORE" | "UNIGNORE" | "IGNORED",
      ..,
    ] => fail Refusal.args
    ["AMEND", ..] => {
      (name, record) = parse_record(words[1..])
      :amend(name, record)
    }
    else => {
      (name, record) = parse_record(words)
      :register(name, record)
    }
  }
}

// Parses a line from a receiver.
pub fn parse_message(line: [u8]) -> Message {
  match words_of(line) {
    ["HIT", at, code, signal, antenna] => {
      reception = Reception { signal: parse_signal(signal), antenna: parse_antenna(antenna) }
      :hit(Detection { code: parse_code(code), at: parse_time(at), reception })
    }
    ["LISTENED", from, to] => :listened(parse_span(from, to))
    ["HIT" | "LISTENED", ..] => fail Refusal.args
    else => fail Refusal.unknown
  }
}

fn parse_record(words: [Str]) -> (Name, Record) {
  match words {
    ["TAG", name, species, code, interval, fitted, expires] => {
      (parse_name(name), :tag(parse_tag(species, code, interval, fitted, expires)))
    }
    ["SITE", name, north, east] => (parse_name(name), :site(parse_site(north, east)))
    ["RECEIVER", name, site] => (parse_name(name), :receiver(Receiver { site: parse_name(site) }))
    ["RECEIVER", name, site, "retired"] => {
      (parse_name(name), :receiver(Receiver { site: parse_name(site), is_retired: true }))
    }
    ["TAG" | "SITE" | "RECEIVER", ..] => fail Refusal.args
    else => fail Refusal.unknown
  }
}

fn words_of(line: [u8]) -> List<Str> { (line.utf8() else fail Refusal.unknown).words().list() }

fn parse_tag(species: Str, code: Str, interval: Str, from: Str, to: Str) -> Tag {
  lifetime = parse_span(from, to)
  Tag {
    species: parse_name(species),
    code: parse_code(code),
    interval: parse_interval(interval),
    fitted: lifetime.from,
    expires: lifetime.to,
  }
}

fn parse_site(north: Str, east: Str) -> Site {
  Site {
    latitude: Latitude.of(north.to_float() else fail Refusal.position) else fail Refusal.position,
    longitude: Longitude.of(east.to_float() else fail Refusal.position) else fail Refusal.position,
  }
}

fn parse_span(start: Str, end: Str) -> Span {
  claim if succeeds { result.from < result.to }

  from = parse_time(start)
  to = parse_time(end)
  if to <= from { fail Refusal.order }
  Span { from, to }
}

fn parse_window(start: Str, end: Str) -> Window {
  span = parse_span(start, end)
  Window { from: span.from, to: span.to }
}

fn parse_name(word: Str) -> Name { Name.of(word) else fail Refusal.name }

fn parse_code(word: Str) -> Code {
  u32.of(word.to_int() else fail Refusal.code) else fail Refusal.code
}

fn parse_interval(word: Str) -> Interval {
  Interval.of(Duration.from_ms(word.to_int() else fail Refusal.interval)) else fail Refusal.interval
}

fn parse_signal(word: Str) -> Signal {
  Signal.of(word.to_int() else fail Refusal.signal) else fail Refusal.signal
}

fn parse_antenna(word: Str) -> Bearing? {
  if word == "-" { return none }
  some(Bearing.of(word.to_int() else fail Refusal.antenna) else fail Refusal.antenna)
}

fn parse_time(word: Str) -> Moment { time.parse(word) else fail Refusal.time }
