// Calls that arrive together. entries.tests has two more races, and test/races.py has some for the
// built server.
import random
import tasks
import server/scenarios
import ./main { play }
import ./model { Model, Person, Step, open_depot }
import ./people
import ./scenes { Lag, invited, joining, opening, posted_station, seen_by, send_after, signed_in }

// Where the model could end up, after taking the steps in any order that gives these answers.
fn outcomes(model: Model, answers: [(Step, Bool)]) -> List<Model> {
  if answers.is_empty() { return [model] }
  var found = List<Model>()
  for i, (step, was_accepted) in answers {
    next = model.after(step)
    if (next is not none) != was_accepted { continue }
    found.append(outcomes(next else model, answers[..i] + answers[i + 1..]))
  }

  found
}

// Starting a server takes most of a run's time, so each run has many races.
test "whatever four people do at once, it's as if they had taken turns" (seed: Int) with scenarios {
  set_time_limit(2m)
  play(() => {
    depot = open_depot()
    var model = Model {}, rng = random.new(seed)
    simulate(only: [], () => {
      for _ in 0..46 {
        steps = Person.all.map(person => model.choose_step(person, edit rng))
        answers = tasks.map(steps, step => (step, depot.accepts(step)))
        possible = outcomes(model, answers).first_where(outcome => depot.shows(outcome))
        model = possible else panic("no order explains these answers and the roster")
      }
    })
  })
}

test "a driver who is disabled as they pledge is left with no entry" (lags: [Lag; 2])
    with scenarios {
  set_time_limit(2m)
  play(() => {
    (dispatcher, (ann, ann_id)) = (signed_in("admin"), invited("ann"))
    station = posted_station(dispatcher)
    simulate(only: [], () => {
      replies = tasks.map_index(2, i => match i {
        0 => send_after(lags[0], ann, joining(station, opening(1, 2)))
        else => send_after(lags[1], dispatcher, Server.people.set_disabled(ann_id, true))
      })

      expect replies[0].status() is 200 | 401 and replies[1].status() == 200
      expect seen_by(dispatcher, station).crew.is_empty()
    })
  })
}
