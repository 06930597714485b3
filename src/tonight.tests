import tasks
import server/scenarios { Reply, TestClient, move_clock }
import ./playing {
  answers, pass_nights, send, send_reading, silly_event, start_game, take_back, with_server,
}

type Call = request | reading | taking_back

fn Call.make(self, player: TestClient, hunt: Str) -> Reply {
  match self {
    :request => send(player, hunt, 13, "guess")
    :reading => send_reading(player, hunt, 5, [silly_event])
    :taking_back => take_back(player, hunt, 5)
  }
}

// On day 5, Ann leaves a right request and a wrong reading.
fn await_verdicts() -> (TestClient, Text) {
  (_, ann, hunt) = start_game()
  pass_nights(4)
  _ = send(ann, hunt, 13, answers()[12])
  _ = send_reading(ann, hunt, 5, [silly_event])
  (ann, hunt)
}

test "whatever fails, a verdict is given only once its night is saved as passed" with scenarios {
  set_time_limit(120s)
  call = each(Call.all)
  with_server(() => {
    (ann, hunt) = await_verdicts()
    reply = simulate(() => {
      move_clock(24h)
      answer = call.make(ann, hunt)
      move_clock(-12h)
      answer
    })

    if reply.end is :status(409) { expect ann.get(hunt).int_at("day") == 6 }
  })
}

test "whenever the clock goes back during a call, a verdict's night stays passed" with scenarios {
  set_time_limit(120s)
  (call, turns) = (each(Call.all), each(0..60))
  with_server(() => {
    (ann, hunt) = await_verdicts()
    move_clock(24h)
    (reply, _) = tasks.all(
      () => call.make(ann, hunt),
      () => {
        for _ in 0..turns { _ = tasks.sleep(0s) }
        move_clock(-12h)
      },
    )

    if reply.status() != 200 {
      expect reply.status() == 409 and ann.get(hunt).int_at("day") == 6
    }
  })
}

test "calls that race to turn the day get no verdict unless it's saved" with scenarios {
  fault = each(scenarios.DiskFault.ok, :full, :error)
  with_server(() => {
    (ann, hunt) = await_verdicts()
    scenarios.set_disk_fault(fault)
    replies = simulate(only: [], () => {
      move_clock(24h)
      tasks.map_index(6, i => Call.all[i % 3].make(ann, hunt))
    })

    for reply in replies { expect (reply.end is :status(409)) == (fault is :ok) }
    scenarios.set_disk_fault(:ok)
  })
}
