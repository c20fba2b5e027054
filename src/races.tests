// Several people act at once, and the answers have to be those of a paper register that took their
// calls in some order.
import concurrency_check
import random { Rng }
import tasks
import server/scenarios { TestClient }
import ./drive { Need }
import ./helpers/gate { afternoon, march, morning }
import ./helpers/users { signed_in }
import ./main { play }
import ./paper { Action, Answer, Paper, act, open_registers }
import ./line

with scenarios

const guide_count = 3

// They're all about one day, a few guides and two drives, so that they get in each other's way.
fn random_action(edit rng: Rng) -> Action {
  (guide, drive) = (1 + rng.below(guide_count), 1 + rng.below(2))
  actions: List<Action> = [
    :enter(morning(1)),
    :enter(morning(1)),
    :enter(afternoon(1)),
    :enter(Need { ..morning(1), asked_for: guide }),
    :enter(Need { ..morning(1), language: :english }),
    :cancel(drive),
    :hand_on(drive),
    :mark(drive),
    :unmark(drive),
    :go_away(guide, march(1), march(1)),
    :take_back(guide, march(1), march(1)),
    :take_off(guide),
  ]

  rng.choice(actions) else never
}

type Request = change(Action) | read_line
type Reply = answer(Answer) | places(List<(Int, Int)>)

fn ask_server(client: TestClient, request: Request) -> Reply {
  match request {
    :change(action) => :answer(act(client, action))
    :read_line => {
      shown = client.send(Server.line.current()) catch _ { panic("the line was refused") }
      :places(shown.waiting.map(it => (it.round, it.guide.number)))
    }
  }
}

fn ask_paper(edit model: Paper, request: Request) -> Reply {
  match request {
    :change(action) => :answer(model.act(action))
    :read_line => :places(model.line())
  }
}

test "clerks who act at once get the answers that they would have got in turn" (seed: u64) {
  set_time_limit(120s)
  play(() => {
    clients = List.filled_by(3, _ => signed_in("admin"))
    var rng = random.new(seed), model = open_registers(clients[0], guide_count)
    for need in [morning(1), afternoon(1)] {
      expect act(clients[0], :enter(need)) == model.act(:enter(need))
    }

    // Each ends by reading the line, so the last of them sees what all the changes came to.
    plans = clients.map(
      _ => List.filled_by(3, _ => Request.change(random_action(edit rng))) + [Request.read_line]
    )
    timing = concurrency_check.Timing { gaps: [0s, 0s, 1ms] }
    calls = concurrency_check.merge(tasks.map_index(clients.size, i => {
      plans[i].map(
        request => concurrency_check.call(request, timing, it => ask_server(clients[i], it))
      )
    }))

    expect calls.all(call => call.result is not none)
    expect concurrency_check.find_violation(
      model,
      calls,
      (it, call) => call.result == ask_paper(edit it, call.request),
    ) is none
  })
}
