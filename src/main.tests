// Scenes about the register, connections and who may do what. Each other subject has a file in
// scenes/, and scenes/station.tests has the helpers.
import tasks
import server/scenarios { power_loss, run_command, start, write_bytes }
import ./helpers { at, train }
import ./scenes/station {
  add_receiver, add_tag, lifetime, listened, report, send, set_up_station, sign_in, with_server,
}

with scenarios

// ## The register

test "a registered tag survives a power failure" {
  with_server(() => {
    expect send("ann", "TAG thrush-1 SWTH 42 9700 {lifetime}") == "OK"
    power_loss()
    start([])
    sign_in("after")
    expect send("after", "TAGS")
      == "OK 1\nthrush-1 species=SWTH code=42 interval=9700"
        + " fitted=2020-09-01T00:00:00.000Z expires=2020-12-01T00:00:00.000Z"
  })
}

test "a registration can be repeated, but doesn't replace another" {
  with_server(() => {
    for _ in 0..2 {
      expect send("ann", "TAG thrush-1 SWTH 42 9700 {lifetime}") == "OK"
    }

    expect send("ann", "TAG thrush-1 SWTH 43 9700 {lifetime}").starts_with("ERR exists")
    expect send("ann", "TAGS").contains("code=42")
  })
}

test "only what's registered can be amended" {
  with_server(() => {
    expect send("ann", "AMEND SITE cape 38.93 -74.96").starts_with("ERR missing")
    expect send("ann", "SITE cape 38.93 74.96\nAMEND SITE cape 38.93 -74.96") == "OK\nOK"
    expect send("ann", "SITES") == "OK 1\ncape latitude=38.93 longitude=-74.96"
  })
}

test "a receiver stands at a registered site" {
  with_server(() => {
    expect send("ann", "RECEIVER dune cape").starts_with("ERR site")
    expect send("ann", "SITE cape 38.93 -74.96\nRECEIVER dune cape") == "OK\nOK"
    expect send("ann", "AMEND RECEIVER dune moon").starts_with("ERR site")
    expect send("ann", "RECEIVERS") == "OK 1\ndune site=cape retired=false"
  })
}

test "when two researchers give different tags one name at once, only one succeeds" {
  with_server(() => {
    for i in 0..2 { sign_in("client-{i}") }
    replies = simulate(only: [], () => {
      tasks.map_index(2, i => send("client-{i}", "TAG thrush-1 SWTH {i} 9700 {lifetime}"))
    })

    expect replies.sorted()
      == ["ERR exists that name is registered with other details, which AMEND can change", "OK"]
  })
}

// ## Connections, and who may do what

test "without a researcher's token the connection is closed, and the lines after it aren't run" {
  with_server(() => {
    first_line = each(
      "HELLO",
      "TAGS",
      "LOGIN researcher a-token-that-nobody-has",
      "LOGIN researcher token-for-receiver-dune",
      "LOGIN receiver token-for-the-researcher",
    )
    reply = write_bytes("stranger", "{first_line}\nTAG thrush-1 SWTH 42 9700 {lifetime}\n", 1s)
    expect reply.bytes() == "ERR denied begin with LOGIN, your role and a valid token\n"
    expect reply.is_closed()
    expect send("ann", "TAGS") == "OK 0"
  })
}

test "a receiver can't use a researcher's commands" {
  with_server(() => {
    reply = write_bytes("dune", "LOGIN receiver token-for-receiver-dune\nTAGS\n", 1s)
    expect reply.bytes() == "OK\nERR unknown that isn't a command\n"
    expect reply.is_closed()
  })
}

test "a researcher can carry on after a mistake" {
  with_server(() => {
    expect send("ann", "TGAS\nTAGS") == "ERR unknown that isn't a command\nOK 0"
  })
}

test "a line may end in CR LF, and a time may be in any zone" {
  with_server(() => {
    expect send("ann", "TAG b SWTH 2 10000 2026-09-01T02:00:00+02:00 2026-11-30T19:00:00-05:00\r")
      == "OK"
    expect send("ann", "TAGS\r")
      == "OK 1\nb species=SWTH code=2 interval=10000"
        + " fitted=2026-09-01T00:00:00.000Z expires=2026-12-01T00:00:00.000Z"
  })
}

test "a line of over 1,024 bytes closes its connection" {
  with_server(() => {
    expect send("ann", "TAGS".pad_end(1_024)) == "OK 0"
    reply = write_bytes("ann", "TAGS".pad_end(1_025) + "\n", 1s)
    expect reply.bytes() == "ERR long a line is at most 1024 bytes\n"
    expect reply.is_closed()
  })
}

test "the server doesn't start if a researcher and a receiver share a token" {
  token = "a-token-that-both-have"
  scenarios.run(main, autostart: false, () => {
    ended = run_command("RESEARCHERS=ann:{token} RECEIVERS=dune:{token} --listen 127.0.0.1:8090")
    expect ended.exit_code == 2
    expect ended.stderr.contains("RESEARCHERS and RECEIVERS can't share a token")
    expect not ended.stderr.contains(token)
  })
}

test "a researcher can't report detections" {
  with_server(() => {
    set_up_station("")
    expect send("ann", each("HIT {at(0s)} 42 -80 -", listened(0h, 1h))).starts_with("ERR unknown")
  })
}

test "a receiver's replies don't show whether there's a bird" {
  with_server(() => {
    set_up_station("")
    add_receiver("pier", :cape)
    heard = report(0m, 1m, train(0s, 5s, 5))
    if each(false, true) {
      add_tag("a", 5s)
      for receiver in ["dune", "pier"] { expect send(receiver, heard) == "OK" }
    }

    question = each("VISITS a", "STOPOVERS a", "TAG a SWTH 7 5000 {lifetime}")
    expect send("dune", "{heard}\n{question}") == "OK\nERR unknown that isn't a command"
  })
}
