// Receivers' reports, and the visits that they make.
import tasks
import server/scenarios { close, power_loss, start, write_bytes }
import ../helpers { at, pulse, train }
import ../pulses { Bearing }
import ./station {
  add_receiver, add_tag, listened, report, send, set_up_station, sign_in, sign_in_receiver,
  with_server,
}

with scenarios

test "a receiver's reports join up, and leave its outages showing" {
  with_server(() => {
    set_up_station("")
    for (from, to) in [(1h, 2h), (5h, 6h), (0h, 1h), (1h, 2h)] {
      expect send("dune", listened(from, to)) == "OK"
    }

    expect send("ann", "COVERAGE dune")
      == "OK 2\ndune from={at(0h)} to={at(2h)}\ndune from={at(5h)} to={at(6h)}"
    expect send("ann", "COVERAGE pier").starts_with("ERR missing")
  })
}

test "a receiver can't vouch for the future" {
  with_server(() => {
    set_up_station("")
    expect send("dune", "LISTENED {at(0h)} {Clock.now() + 2m}").starts_with("ERR future")
    expect send("ann", "COVERAGE dune") == "OK 0"
  })
}

test "a receiver has to be registered before it reports" {
  with_server(() => {
    sign_in_receiver("dune", "dune")
    expect send("dune", listened(0h, 1h)).starts_with("ERR missing")
  })
}

test "nothing is saved from a report with a bad line, or with a detection outside it" {
  with_server(() => {
    set_up_station("")
    (hit, refusal) =
      each(("HIT {at(1m)} 42 loud 0", "ERR signal"), ("HIT {at(2h)} 42 -80 0", "ERR outside"))
    reply = write_bytes("dune", "{hit}\n{listened(0h, 1h)}\n", 1s)
    expect reply.bytes().starts_with(refusal) and reply.is_closed()
    expect send("ann", "COVERAGE dune") == "OK 0"
  })
}

test "detections aren't saved, and nothing is vouched for, if the connection drops mid-report" {
  with_server(() => {
    set_up_station("a", 5s)
    expect send("dune", report(0m, 1m, train(0s, 5s, 5)).cut_last('\n').0) == ""
    close("dune")
    expect send("ann", "VISITS a") == "OK 0" and send("ann", "COVERAGE dune") == "OK 0"
  })
}

// ## Visits

fn visit_line(receiver: Str, first: Duration, last: Duration, pulses: Int) -> Text {
  "a receiver={receiver} first={at(first)} last={at(last)} pulses={pulses} peak=-80"
}

test "a chain is a visit, even across reports that come out of order before its tag does" {
  with_server(() => {
    set_up_station("")
    expect send("dune", report(1m, 2m, train(65s, 5s, 2))) == "OK"
    expect send("dune", report(0m, 1m, train(50s, 5s, 2))) == "OK"
    expect send("ann", "VISITS a").starts_with("ERR missing")
    add_tag("a", 5s)
    expect send("ann", "VISITS a") == "OK 1\n{visit_line("dune", 50s, 70s, 4)}"
  })
}

test "a lone detection isn't a visit, however many times and places it's reported" {
  with_server(() => {
    set_up_station("a", 5s)
    add_receiver("pier", :cape)
    for receiver in ["dune", "pier"] {
      echoes =
        [0, 90, 180, 270].map(bearing => pulse(5s + 1us * bearing, antenna: Bearing(bearing)))
      for _ in 0..4 { expect send(receiver, report(0m, 1m, echoes)) == "OK" }
    }

    expect send("ann", "VISITS a") == "OK 0"
  })
}

test "a tag isn't seen before it was fitted, even if that time is corrected later" {
  with_server(() => {
    set_up_station("a", 5s)
    expect send("dune", report(-1m, 1m, train(-1m, 5s, 25))) == "OK"
    expect send("ann", "VISITS a") == "OK 1\n{visit_line("dune", 0s, 60s, 13)}"
    expect send("ann", "AMEND TAG a SWTH 1 5000 {at(31s)} {at(1h)}") == "OK"
    expect send("ann", "VISITS a") == "OK 1\n{visit_line("dune", 35s, 60s, 6)}"
  })
}

// ## Races and failures

test "receivers that report at once each get their own visit" {
  with_server(() => {
    set_up_station("a", 5s)
    add_receiver("pier", :cape)
    receivers = ["dune", "pier"]

    replies = simulate(only: [], () => {
      tasks.map_index(2, i => send(receivers[i], report(0m, 1m, train(5s * i, 5s, 4))))
    })

    expect replies == ["OK", "OK"]
    expect send("ann", "VISITS a")
      == "OK 2\n{visit_line("dune", 0s, 15s, 4)}\n{visit_line("pier", 5s, 20s, 4)}"
  })
}

test "whatever fails, a report is saved whole or not at all, and a confirmed one is kept" {
  with_server(() => {
    set_up_station("a", 5s)
    reply = simulate(() => send("dune", report(0m, 1m, train(0s, 5s, 5))))

    sign_in("reader")
    saved = send("reader", "COVERAGE dune") + "\n" + send("reader", "VISITS a")
    is_whole =
      saved == "OK 1\ndune from={at(0m)} to={at(1m)}\nOK 1\n{visit_line("dune", 0s, 20s, 5)}"
    expect is_whole or (saved == "OK 0\nOK 0" and reply != "OK")
  })
}

// The bird flies from the cape to the bay, and the cape's receiver then has an outage.
fn journey() -> List<(Text, Text)> {
  [
    ("dune", report(0h, 1h, train(1h - 10s, 5s, 3))),
    ("dune", report(1h, 2h, train(1h, 5s, 3))),
    ("dune", report(1h + 10s, 9h, [pulse(1h + 10s, signal: -70)])),
    ("dune", report(20h, 30h, [])),
    ("marsh", report(0h, 6h, train(5h, 5s, 4))),
    ("marsh", report(6h, 30h, [])),
  ]
}

type Part = u8 where it < 6
type Delivery = sent(Part) | power_cut
type Deliveries = List<Delivery> where it.size <= 8

fn sign_in_receivers(round: Int) {
  for name in ["dune", "marsh"] { sign_in_receiver("{name}-{round}", name) }
}

test "reports that come twice, late or across a power failure give the same answers" (
  deliveries: Deliveries,
) {
  set_time_limit(120s)
  with_server(() => {
    set_up_station("a", 5s)

    var steps: List<Delivery> = copy deliveries, round = 0
    for part in reverse 0..6 { steps.push_unique(:sent(Part(part))) }

    sign_in_receivers(round)
    for step in steps {
      match step {
        :sent(part) => {
          (receiver, lines) = journey()[part]
          expect send("{receiver}-{round}", lines) == "OK"
        }
        :power_cut => {
          power_loss()
          start([])
          round += 1
          sign_in_receivers(round)
        }
      }
    }

    sign_in("reader")
    expect send("reader", "COVERAGE dune")
      == "OK 2\ndune from={at(0h)} to={at(9h)}\ndune from={at(20h)} to={at(30h)}"
    expect send("reader", "VISITS a")
      == "OK 2\na receiver=dune first={at(1h - 10s)} last={at(1h + 10s)} pulses=5 peak=-70\n"
        + visit_line("marsh", 5h, 5h + 15s, 4)
    expect send("reader", "STOPOVERS a")
      == "OK 2\na site=cape first={at(1h - 10s)} last={at(1h + 10s)} hours=0.01 visits=1"
        + " offline=0.00 ending=left heading=S bearing=199 to=bay"
        + "\na site=bay first={at(5h)} last={at(5h + 15s)} hours=0.00 visits=1"
        + " offline=0.00 ending=left"
  })
}
