// Calls that arrive together. test/races.py has more races, for the built server.
import calls { Edit, ExportCall }
import random
import tasks
import server/scenarios { Reply, TestClient, wait }
import ./main { play }
import ./model { Model, Person, Step, open_depot }
import ./people
import ./posting
import ./scenes {
  closed_runs, closing, filling, invited, joined, joining, marking, monday, opening, post_again,
  posted_lobby, posted_station, posted_warehouse, seen_by, signed_in, stocked_lobby, tuesday,
}

// The milliseconds by which a caller in a race is late. A scene with no parameters is only tried in
// a dozen orders or so, but one that takes these is run again for each choice of them.
type Lag = Int where 0 <= it <= 3

fn send_after<T: Owned>(lag: Lag, client: TestClient, call: ExportCall<T>) -> Reply {
  if lag > 0 { wait(lag * 1ms) }
  client.post_call(call)
}

test "of five drivers who pledge at once, only as many as fit get in" (lags: [Lag; 5])
    with scenarios {
  set_time_limit(2m)
  play(() => {
    dispatcher = signed_in("admin")
    (lobby, station) = (posted_lobby(dispatcher), posted_station(dispatcher))
    drivers = ["ann", "bo", "cy", "di", "ed"].map(name => joined(name))
    (site, entry, winners) =
      each((lobby, filling(1, 2), 2), (station, filling(2, 6), 4), (station, opening(1, 6), 1))
    simulate(only: [], () => {
      replies =
        tasks.map_index(drivers.size, i => send_after(lags[i], drivers[i], joining(site, entry)))
      expect replies.count(reply => reply.status() == 200) == winners
      expect seen_by(dispatcher, site).pledged == winners * entry.load.total()
    })
  })
}

test "of a pledge and a cut in space that arrive together, only one is saved" (lags: [Lag; 2])
    with scenarios {
  set_time_limit(2m)
  play(() => {
    (dispatcher, ann) = (signed_in("admin"), joined("ann"))
    station = posted_station(dispatcher)
    simulate(only: [], () => {
      replies = tasks.map_index(2, i => match i {
        0 => send_after(lags[0], ann, joining(station, filling(6, 2)))
        else =>
          send_after(lags[1], dispatcher, Server.posting.set_space(monday, station, Edit.of(8, 4)))
      })

      expect replies.count(reply => reply.status() == 200) == 1
      visit = seen_by(ann, station)
      expect (visit.pledged, visit.capacity.space) is (6, 8) | (0, 4)
    })
  })
}

test "of a pledge and a closing that arrive together, only one is saved" (lags: [Lag; 2])
    with scenarios {
  set_time_limit(2m)
  play(() => {
    (dispatcher, ann) = (signed_in("admin"), joined("ann"))
    warehouse = posted_warehouse(dispatcher, 1)
    simulate(only: [], () => {
      replies = tasks.map_index(2, i => match i {
        0 => send_after(lags[0], ann, joining(warehouse, opening(5, 2)))
        else => send_after(lags[1], dispatcher, closing(warehouse, 2, 2))
      })

      expect replies.map(reply => reply.status()).sorted() == [200, 400]
      expect (seen_by(ann, warehouse).pledged, closed_runs(dispatcher).size) is (5, 0) | (0, 1)
    })
  })
}

test "of a pledge and an undone mark that arrive together, only one is saved" (lags: [Lag; 2])
    with scenarios {
  set_time_limit(2m)
  play(() => {
    (dispatcher, ann) = (signed_in("admin"), joined("ann"))
    lobby = stocked_lobby(dispatcher, ann)
    _ = post_again(dispatcher, lobby, 1)
    dispatcher.send(marking(lobby, true))
    simulate(only: [], () => {
      replies = tasks.map_index(2, i => match i {
        0 => send_after(lags[0], ann, joining(lobby, filling(4, 5), date: tuesday))
        else => send_after(lags[1], dispatcher, marking(lobby, false))
      })

      expect replies.map(reply => reply.status()).sorted() == [200, 400]
      visit = seen_by(ann, lobby, tuesday)
      expect (visit.pledged, visit.is_sold_out) is (4, true) | (0, false)
    })
  })
}

test "a driver who is disabled as they pledge is left with no entry" (lags: [Lag; 2])
    with scenarios {
  set_time_limit(2m)
  play(() => {
    (dispatcher, (ann, ann_id)) = (signed_in("admin"), invited("ann"))
    station = posted_station(dispatcher)
    simulate(only: [], () => {
      replies = tasks.map_index(2, i => match i {
        0 => send_after(lags[0], ann, joining(station, opening(1, 2)))
        else => send_after(lags[1], dispatcher, Server.people.set_disabled(ann_id, true))
      })

      expect replies[0].status() is 200 | 401 and replies[1].status() == 200
      expect seen_by(dispatcher, station).crew.is_empty()
    })
  })
}

// Where the model could end up, after taking the steps in any order that gives these answers.
fn outcomes(model: Model, answers: [(Step, Bool)]) -> List<Model> {
  if answers.is_empty() { return [model] }
  var found = List<Model>()
  for i, (step, was_accepted) in answers {
    next = model.after(step)
    if (next is not none) != was_accepted { continue }
    found.append(outcomes(next else model, answers[..i] + answers[i + 1..]))
  }

  found
}

// Starting a server takes most of a run's time, so each run has many races.
test "whatever four people do at once, it's as if they had taken turns" (seed: Int) with scenarios {
  set_time_limit(2m)
  play(() => {
    depot = open_depot()
    var model = Model {}, rng = random.new(seed)
    simulate(only: [], () => {
      for _ in 0..46 {
        steps = Person.all.map(person => model.choose_step(person, edit rng))
        answers = tasks.map(steps, step => (step, depot.accepts(step)))
        possible = outcomes(model, answers).first_where(outcome => depot.shows(outcome))
        model = possible else panic("no order explains these answers and the roster")
      }
    })
  })
}
