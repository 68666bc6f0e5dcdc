// How visits are joined into stopovers, and how those end.
import server/scenarios
import ../helpers { at, moving_bird, train }
import ./station {
  add_receiver, listen, listened, report, send, set_up_station, stopover_endings, upload,
  with_server,
}

with scenarios

test "a bird hasn't left until the receiver's late reports show that it was listening" {
  with_server(() => {
    set_up_station("a", 5s)
    expect send("dune", report(0h, 3h, train(0h, 5s, 4) + train(2h - 15s, 5s, 4))) == "OK"
    stay = "OK 1\na site=cape first={at(0h)} last={at(2h)} hours=2.00 visits=2 offline=0.00"
    expect send("ann", "STOPOVERS a") == "{stay} ending=open"

    expect send("dune", listened(50h, 80h)) == "OK"
    expect send("ann", "STOPOVERS a") == "{stay} ending=gone by={at(50h)}"

    expect send("dune", listened(3h, 50h)) == "OK"
    expect send("ann", "STOPOVERS a") == "{stay} ending=left"
  })
}

test "a dead receiver holds up its site's departures until it's retired" {
  with_server(() => {
    set_up_station("a", 5s)
    add_receiver("pier", :cape)
    expect send("pier", listened(0h, 1h)) == "OK"
    expect send("dune", report(0h, 99h, train(9h, 5s, 4))) == "OK"
    expect send("ann", "STOPOVERS a").ends_with("ending=open")
    expect send("ann", "AMEND RECEIVER pier cape retired") == "OK"
    expect send("ann", "STOPOVERS a").ends_with("ending=left")
  })
}

test "a bird that can't be told from another hasn't left" {
  with_server(() => {
    set_up_station("a", 5s)
    expect send("ann", "TAG twin SWTH 1 5000 {at(5h)} {at(999h)}") == "OK"
    expect send("dune", report(0h, 40h, train(0h, 5s, 4) + train(20h, 5s, 9))) == "OK"
    expect send("ann", "STOPOVERS a").ends_with("visits=1 offline=0.00 ending=open")
    expect send("ann", "STOPOVERS twin") == "OK 0"
  })
}

test "visits 83 days apart are two stopovers, though a dead receiver hides any departure" {
  with_server(() => {
    set_up_station("a")
    add_receiver("pier", :cape)
    listen("pier", 0h, 5h)
    upload("dune", 0h, 2_100h, moving_bird(0h, 10h) + moving_bird(2_000h, 2_005h))
    first = "cape hours=10.00 visits=1 offline=5.00 ending=open"
    expect stopover_endings() == [first, "cape hours=5.00 visits=1 offline=5.00 ending=open"]

    expect send("ann", "AMEND RECEIVER pier cape retired") == "OK"
    expect stopover_endings() == [first, "cape hours=5.00 visits=1 offline=0.00 ending=left"]
  })
}

test "an outage splits a stay only if its visits are over 168 hours apart" {
  with_server(() => {
    set_up_station("a")
    upload("dune", 0h, 10h, moving_bird(0h, 10h))
    upload("dune", 177h, 400h, moving_bird(178h, 180h))
    expect stopover_endings() == [
      "cape hours=10.00 visits=1 offline=0.00 ending=open",
      "cape hours=2.00 visits=1 offline=0.00 ending=left",
    ]

    upload("dune", 177h, 178h, moving_bird(178h - 10s, 178h))
    expect stopover_endings() == ["cape hours=180.00 visits=2 offline=167.00 ending=left"]
  })
}
