// A night stays passed once anyone has been told its verdict, whatever the clock or the disk does.
import tasks
import server/scenarios { Reply, TestClient, move_clock, set_disk_fault, wait }
import ./playing {
  answers, pass_nights, refusal, right_readings, send, send_reading, silly_event, start_game,
  take_back, with_server,
}

test "setting the clock back doesn't reopen a night" with scenarios {
  with_server(() => {
    (_, ann, hunt) = start_game()
    _ = send(ann, hunt, 1, "guess")
    pass_nights(1)
    move_clock(-12h)
    wait(3s)

    reply = send(ann, hunt, 1, answers()[0])
    expect reply.text_at("reports.0.text") == "guess" and reply.int_at("worth_tonight") == 2
  })
}

test "a night stays passed once a refusal has given its verdict" with scenarios {
  with_server(() => {
    (_, ann, hunt) = start_game()
    pass_nights(2)
    _ = send(ann, hunt, 1, "guess")
    move_clock(24h)  // The job hasn't turned the day yet.
    expect refusal(send(ann, hunt, 1, "guess")) == "409 closed"

    move_clock(-12h)
    expect ann.get(hunt).int_at("day") == 4
    expect refusal(send(ann, hunt, 1, answers()[0])) == "409 closed"
    pass_nights(1)
    expect ann.get("{hunt}/challenges/1").int_at("points") == 0
  })
}

test "a refusal that gives the verdict is final, even if the clock is then set back"
    with scenarios {
  with_server(() => {
    (_, ann, hunt) = start_game()
    pass_nights(4)
    right = right_readings()
    _ = send_reading(ann, hunt, 5, [silly_event])
    move_clock(24h)  // The job hasn't turned the day yet.
    expect refusal(take_back(ann, hunt, 5)) == "409 misread"

    move_clock(-12h)
    wait(3s)
    expect send_reading(ann, hunt, 5, right[5]).status() == 409
  })
}

test "no refusal gives a verdict while the new day can't be saved" with scenarios {
  with_server(() => {
    (_, ann, hunt) = start_game()
    _ = send(ann, hunt, 1, answers()[0])
    _ = send(ann, hunt, 2, "guess")
    set_disk_fault(:full)
    pass_nights(4)
    expect ann.get(hunt).int_at("day") == 1
    (right, wrong) = (send(ann, hunt, 1, "guess"), send(ann, hunt, 2, "guess"))
    expect right.status() == 507 and wrong.status() == 507 and right.body == wrong.body

    set_disk_fault(:ok)
    wait(10s)
    expect refusal(send(ann, hunt, 1, "guess")) == "409 solved"
    expect refusal(send(ann, hunt, 2, "guess")) == "409 closed"
  })
}

type Call = request | reading | taking_back

fn Call.make(self, player: TestClient, hunt: Str) -> Reply {
  match self {
    :request => send(player, hunt, 13, "guess")
    :reading => send_reading(player, hunt, 5, [silly_event])
    :taking_back => take_back(player, hunt, 5)
  }
}

// On day 5, Ann leaves a right request and a wrong reading.
fn await_verdicts() -> (TestClient, Text) {
  (_, ann, hunt) = start_game()
  pass_nights(4)
  _ = send(ann, hunt, 13, answers()[12])
  _ = send_reading(ann, hunt, 5, [silly_event])
  (ann, hunt)
}

test "whatever fails, a verdict is given only once its night is saved as passed" with scenarios {
  set_time_limit(120s)
  call = each(Call.all)
  with_server(() => {
    (ann, hunt) = await_verdicts()
    reply = simulate(() => {
      move_clock(24h)
      answer = call.make(ann, hunt)
      move_clock(-12h)
      answer
    })

    if reply.end is :status(409) { expect ann.get(hunt).int_at("day") == 6 }
  })
}

test "whenever the clock goes back during a call, a verdict's night stays passed" with scenarios {
  set_time_limit(120s)
  (call, turns) = (each(Call.all), each(0..60))
  with_server(() => {
    (ann, hunt) = await_verdicts()
    move_clock(24h)
    (reply, _) = tasks.all(
      () => call.make(ann, hunt),
      () => {
        for _ in 0..turns { _ = tasks.sleep(0s) }
        move_clock(-12h)
      },
    )

    if reply.status() != 200 {
      expect reply.status() == 409 and ann.get(hunt).int_at("day") == 6
    }
  })
}

test "calls that race to turn the day get no verdict unless it's saved" with scenarios {
  fault = each(scenarios.DiskFault.ok, :full, :error)
  with_server(() => {
    (ann, hunt) = await_verdicts()
    set_disk_fault(fault)
    replies = simulate(only: [], () => {
      move_clock(24h)
      tasks.map_index(6, i => Call.all[i % 3].make(ann, hunt))
    })

    for reply in replies { expect (reply.end is :status(409)) == (fault is :ok) }
    set_disk_fault(:ok)
  })
}
