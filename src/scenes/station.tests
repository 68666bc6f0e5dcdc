// What the scenes share. A scene runs the real main on a simulated network, disk and clock.
import time
import server/scenarios { write_bytes }
import ../helpers { at, moving_bird, span }
import ../main
import ../pulses { Pulse }

// Starts a server with no records, and signs the researcher in on the connection "ann".
pub fn with_server(scenario: fn()) {
  tokens = "ash dune marsh pier post".words().map(name => "{name}:token-for-receiver-{name}")
  receivers = "RECEIVERS={tokens.join(",")}"
  settings: [Str] = [
    "--listen",
    "127.0.0.1:8090",
    "RESEARCHERS=ann:token-for-the-researcher",
    receivers,
  ]
  scenarios.run(main.main, settings: settings, () => {
    sign_in("ann")
    scenario()
  })
}

// Sends lines on the named connection, which stays open, and returns the reply, if there is one.
pub fn send(connection: Str, lines: Str) -> Text {
  write_bytes(connection, "{lines}\n", 10s).bytes().utf8_lossy().trim_end()
}

// Signs the researcher in on another connection.
pub fn sign_in(connection: Str) {
  expect send(connection, "LOGIN researcher token-for-the-researcher") == "OK"
}

pub fn sign_in_receiver(connection: Str, name: Str) {
  expect send(connection, "LOGIN receiver token-for-receiver-{name}") == "OK"
}

// ## Setting up

pub table Place | position: Str {
  cape          | "38.93 -74.96"
  pond          | "39.02 -74.96"  // 10 km north of the cape.
  bay           | "37.9 -75.4"    // 121 km south.
  arch          | "39.9 -74.1"    // 131 km northeast.
}

pub const lifetime = "2020-09-01T00:00:00Z 2020-12-01T00:00:00Z"

// Dune is at the cape, and marsh at the bay. `tags` has the tags' names, as in "a b".
pub fn set_up_station(tags: Str, interval: Duration = 10s) {
  add_receiver("dune", :cape)
  add_receiver("marsh", :bay)
  for tag in tags.words() { add_tag(tag, interval) }
}

// The station, with both of its receivers listening from hour 0 to 400.
pub fn set_up_listening(tags: Str, interval: Duration = 10s) {
  set_up_station(tags, interval)
  for receiver in ["dune", "marsh"] { listen(receiver, 0h, 400h) }
}

// Registers a receiver and its site, and signs it in on a connection with its own name.
pub fn add_receiver(name: Str, site: Place) {
  expect send("ann", "SITE {site.name} {site.position}\nRECEIVER {name} {site.name}") == "OK\nOK"
  sign_in_receiver(name, name)
}

// Registers a thrush, whose name is a single letter.
pub fn add_tag(name: Str, interval: Duration = 10s) {
  expect send("ann", "TAG {name} SWTH {code_of(name)} {interval.ms()} {lifetime}") == "OK"
}

// The tag a has code 1, b has code 2, and so on.
pub fn code_of(tag: Str) -> Int { Int(tag[0] - 'a') + 1 }

// ## Reporting and ignoring

const max_report_size = 5_000

pub fn listened(from: Duration, to: Duration) -> Text { "LISTENED {at(from)} {at(to)}" }

// A whole report, in which every detection has the same code.
pub fn report(from: Duration, to: Duration, heard: [Pulse], code: Int = 1) -> Text {
  hits = heard.map(each => {
    antenna = each.reception.antenna.map(bearing => "{bearing}") else "-"
    "HIT {each.at} {code} {each.reception.signal} {antenna}\n"
  })

  hits.join("") + listened(from, to)
}

pub fn listen(receiver: Str, from: Duration, to: Duration) {
  expect send(receiver, listened(from, to)) == "OK"
}

// Reports listening from `from` to `to`, and hearing all that was sent in that time, in as many
// reports as that takes. The pulses are in order.
pub fn upload(receiver: Str, from: Duration, to: Duration, sent: [Pulse], code: Int = 1) {
  heard = sent.filter(each => span(from, to).has(each.at))
  var reported = from, done = 0
  while heard.size - done > max_report_size {
    part = heard[done..done + max_report_size]
    end = part[part.size - 1].at - at(0s)
    expect send(receiver, report(reported, end, part, code)) == "OK"
    reported = end
    done += part.size
  }

  expect send(receiver, report(reported, to, heard[done..], code)) == "OK"
}

// A moving bird is heard from `from` to `to`, both included.
pub fn hear(
  tag: Str,
  from: Duration,
  to: Duration,
  receiver: Str = "dune",
  interval: Duration = 10s,
) {
  upload(receiver, from - 1s, to + 1s, moving_bird(from, to + 1ms, interval), code_of(tag))
}

pub fn ignore(receiver: Str, from: Duration, to: Duration, who: Str = "ann") {
  expect send(who, "IGNORE {receiver} {at(from)} {at(to)}") == "OK"
}

pub fn unignore(receiver: Str, from: Duration, to: Duration, who: Str = "ann") {
  expect send(who, "UNIGNORE {receiver} {at(from)} {at(to)}") == "OK"
}

// ## Reading answers

// The lines that follow a question's `OK n`.
pub fn rows(question: Str, who: Str = "ann") -> List<Text> {
  reply = send(who, question)
  lines = reply.lines()
  expect lines[0] == "OK {lines.size - 1}"
  lines[1..].map(line => Text(line))
}

pub fn stays(from: Duration = 0h, to: Duration = 720h, who: Str = "ann") -> List<Text> {
  rows("STAYS {at(from)} {at(to)}", who)
}

pub fn season(from: Duration = 0h, to: Duration = 720h, who: Str = "ann") -> List<Text> {
  rows("SEASON {at(from)} {at(to)}", who)
}

// The value of a line's `name=value`.
pub fn field(line: Str, name: Str) -> Str? {
  line.words().filter_map(word => word.strip_prefix("{name}=")).first()
}

pub fn time_field(line: Str, name: Str) -> Moment {
  time.parse(field(line, name) else panic("no {name}")) else panic("a time")
}

pub fn hours_in(line: Str) -> F64 { field(line, "hours")?.to_float() else panic("no hours") }

// The rest of a line, from its field `name` on.
pub fn from_field(line: Str, name: Str) -> Text {
  "{name}=" + (line.cut_text(" {name}=").1 else panic("no {name}"))
}

// Each of a's stopovers, as its site and its line from `hours` on.
pub fn stopover_endings() -> List<Text> {
  rows("STOPOVERS a").map(line => {
    "{field(line, "site") else panic("no site")} {from_field(line, "hours")}"
  })
}

// Each line of STAYS, from `least` on.
pub fn stay_lengths() -> List<Text> { stays().map(line => from_field(line, "least")) }

pub fn only_stopover_at_cape() -> Text {
  [line] = rows("STOPOVERS a").filter(row => field(row, "site") == "cape") else panic("one line")
  line
}
