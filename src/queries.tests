import system { FakeDisk }
import tasks
import server/rules
import server/saved_state
import server/saved_state_disk
import ./helpers { at, span, tag, train }
import ./pulses { Detection, Pulse }
import ./sites { Receiver, Site }
import ./state { database, Report }
import ./tags { Tag }

test "headings are counted clockwise from north, without the points that nobody took" {
  expect describe_headings([225, 180, 350, 200, 90, 10, 170]) == " headings=N:2,E:1,S:3,SW:1"
  expect describe_headings([]) == ""
}

test "a median is only rounded as it's printed" {
  expect hours(54s) == "0.01" and hours(54s + 1us) == "0.02"
  expect median_hours(Median { lower: 54s, upper: 54s }) == "0.01"
  expect median_hours(Median { lower: 54s, upper: 54s + 1us }) == "0.02"
}

// ## Questions that take long

with Fs, Disk, FileInfo, FileControl = FakeDisk.new()

fn register_station() {
  database.change(rules.no_caller(), (state, _) => {
    state.register("cape", :site(Site { latitude: 38.9, longitude: -74.9 }))
    state.register("dune", :receiver(Receiver { site: "cape" }))
    state.register("t1", :tag(Tag { ..tag(10s), code: 1 }))
    state.register("t2", :tag(Tag { ..tag(10s), code: 2 }))
  })
}

fn report(from: Duration, to: Duration, code: Code, heard: [Pulse]) {
  detections = heard.map(pulse => Detection { code, at: pulse.at, reception: pulse.reception })
  added = Report { span: span(from, to), detections }
  database.change(rules.no_caller(), (state, tx) => state.add_report("dune", added, tx.now))
}

// A question's view, once the store has had time to put its rows in files.
fn settled_view() -> View {
  _ = tasks.sleep(1h)
  View(database.state())
}

// Reports so much of another code, and waits so long, that the store gives up `state`.
fn outlast(state: Snapshot) {
  for i in 0..20 { report(0h, 1h, 9, train(5s * i, 1ms, 5_000)) }
  _ = tasks.sleep(1h)
  expect store.read_state(copy state, saved => saved.detections_of(1, "dune").size) fails _
}

const september = Window { from: at(0h), to: at(720h) }

test "a question is answered, though the store has moved on since it was asked" {
  set_time_limit(120s)
  with saved_state.Store = saved_state_disk.open_in(database, "data") {
    database.upkeep().run(() => {
      register_station()
      report(0h, 99h, 1, train(0h, 10s, 721))
      asked = settled_view()
      outlast(asked.state)
      expect list_season(asked, september) == [
        "SWTH site=cape passed=0 stopped=1 unknown=0 median_least=2.00 median_most=2.00",
        "SWTH unheard=1",
      ]
    })
  }
}

// What can be saved while a question is being worked out.
type Meanwhile = later_hours | outage_filled | repeated | ignored | unignored | code_changed

fn save(change: Meanwhile) {
  match change {
    :later_hours => report(20h, 99h, 1, train(20h, 10s, 361))
    :outage_filled => report(4h, 11h, 2, train(6h, 10s, 361))
    :repeated => report(0h, 5h, 1, train(0h, 10s, 721))
    :ignored => set_ignored(0h, 30m, true)
    :unignored => set_ignored(0h, 99h, false)
    :code_changed => database.change(rules.no_caller(), (state, _) => {
      state.amend("t2", :tag(Tag { ..tag(10s), code: 1 }))
    })
  }
}

fn set_ignored(from: Duration, to: Duration, is_ignored: Bool) {
  window = Window { from: at(from), to: at(to) }
  database.change(rules.no_caller(), (state, _) => {
    if is_ignored { state.ignore("dune", window) } else { state.unignore("dune", window) }
  })
}

fn answers_about_birds(asked: View) -> List<List<Text>> {
  var answers: List<List<Text>> = [
    list_fallen(asked),
    list_stays(asked, september),
    list_season(asked, september),
  ]
  for name in ["t1", "t2"] {
    answers.extend([list_visits(asked, Name(name)), list_stopovers(asked, Name(name))])
  }

  answers
}

test "whatever else is saved meanwhile, a long question gets the answer of when it was asked" {
  set_time_limit(120s)
  with saved_state.Store = saved_state_disk.open_in(database, "data") {
    database.upkeep().run(() => {
      register_station()
      report(0h, 5h, 1, train(0h, 10s, 721))
      report(10h, 20h, 2, train(10h, 10s, 721))
      set_ignored(11h, 15h, true)
      asked = settled_view()
      expected = answers_about_birds(asked)

      outlast(asked.state)
      for change in Meanwhile.all {
        save(change)
        expect answers_about_birds(asked) == expected
      }
    })
  }
}
