// What the scenes share. A scene runs the real main on a simulated network, disk and clock.
import time
import server/scenarios { write_bytes }
import ../helpers { at }
import ../main

// Starts a server with no records, and signs the researcher in on the connection "ann".
pub fn with_server(scenario: fn()) {
  tokens = ["dune", "marsh", "pier", "post"].map(name => "{name}:token-for-receiver-{name}")
  receivers = "RECEIVERS={tokens.join(",")}"
  settings: [Str] = [
    "--listen",
    "127.0.0.1:8090",
    "RESEARCHERS=ann:token-for-the-researcher",
    receivers,
  ]
  scenarios.run(main.main, settings: settings, () => {
    sign_in("ann")
    scenario()
  })
}

// Sends lines on the named connection, which stays open, and returns the reply, if there is one.
pub fn send(connection: Str, lines: Str) -> Text {
  write_bytes(connection, "{lines}\n", 10s).bytes().utf8_lossy().trim_end()
}

// Signs the researcher in on another connection.
pub fn sign_in(connection: Str) {
  expect send(connection, "LOGIN researcher token-for-the-researcher") == "OK"
}

pub fn sign_in_receiver(connection: Str, name: Str) {
  expect send(connection, "LOGIN receiver token-for-receiver-{name}") == "OK"
}

// ## Setting up

pub table Place | position: Str {
  cape          | "38.93 -74.96"
  pond          | "39.02 -74.96"  // 10 km north of the cape.
  bay           | "37.9 -75.4"    // 121 km south.
  arch          | "39.9 -74.1"    // 131 km northeast.
}

pub const lifetime = "2020-09-01T00:00:00Z 2020-12-01T00:00:00Z"

// Dune is at the cape, and marsh at the bay. `tags` has the tags' names, as in "a b".
pub fn set_up_station(tags: Str, interval: Duration = 10s) {
  add_receiver("dune", :cape)
  add_receiver("marsh", :bay)
  for tag in tags.words() { add_tag(tag, interval) }
}

// Registers a receiver and its site, and signs it in on a connection with its own name.
pub fn add_receiver(name: Str, site: Place) {
  expect send("ann", "SITE {site.name} {site.position}\nRECEIVER {name} {site.name}") == "OK\nOK"
  sign_in_receiver(name, name)
}

// Registers a thrush, whose name is a single letter.
pub fn add_tag(name: Str, interval: Duration = 10s) {
  expect send("ann", "TAG {name} SWTH {code_of(name)} {interval.ms()} {lifetime}") == "OK"
}

// The tag a has code 1, b has code 2, and so on.
pub fn code_of(tag: Str) -> Int { Int(tag[0] - 'a') + 1 }

// ## Reading answers

// The lines that follow a question's `OK n`.
pub fn rows(question: Str, who: Str = "ann") -> List<Text> {
  reply = send(who, question)
  lines = reply.lines()
  expect lines[0] == "OK {lines.size - 1}"
  lines[1..].map(line => Text(line))
}

pub fn stays(from: Duration = 0h, to: Duration = 720h, who: Str = "ann") -> List<Text> {
  rows("STAYS {at(from)} {at(to)}", who)
}

pub fn season(from: Duration = 0h, to: Duration = 720h, who: Str = "ann") -> List<Text> {
  rows("SEASON {at(from)} {at(to)}", who)
}

// The value of a line's `name=value`.
pub fn field(line: Str, name: Str) -> Str? {
  line.words().filter_map(word => word.strip_prefix("{name}=")).first()
}

pub fn time_field(line: Str, name: Str) -> Moment {
  time.parse(field(line, name) else panic("no {name}")) else panic("a time")
}

pub fn hours_in(line: Str) -> F64 { field(line, "hours")?.to_float() else panic("no hours") }

// The rest of a line, from its field `name` on.
pub fn from_field(line: Str, name: Str) -> Text {
  "{name}=" + (line.cut_text(" {name}=").1 else panic("no {name}"))
}

// Each of a's stopovers, as its site and its line from `hours` on.
pub fn stopover_endings() -> List<Text> {
  rows("STOPOVERS a").map(line => {
    "{field(line, "site") else panic("no site")} {from_field(line, "hours")}"
  })
}

// Each line of STAYS, from `least` on.
pub fn stay_lengths() -> List<Text> { stays().map(line => from_field(line, "least")) }

pub fn only_stopover_at_cape() -> Text {
  [line] = rows("STOPOVERS a").filter(row => field(row, "site") == "cape") else panic("one line")
  line
}
