import server/scenarios { power_loss, start }
import ./playing { found_team, host_hunt, pass_nights, sign_up, with_server }

test "tablets come a day at a time, and a late team gets all the earlier ones" with scenarios {
  with_server(() => {
    (hal, ann, bob) = (sign_up("hal"), sign_up("ann"), sign_up("bob"))
    hunt = host_hunt(hal)
    _ = found_team(ann, hunt, "Owls")
    expect ann.get("{hunt}/tablets").int_at("days.size") == 1
    expect ann.get("{hunt}/tablets/1").int_at("inscriptions.size") >= 6
    for day in [0, 2, 31] { expect ann.get("{hunt}/tablets/{day}").status() == 404 }
    expect hal.get("{hunt}/tablets/2").status() == 404
    expect bob.get("{hunt}/tablets").status() == 403

    pass_nights(2)
    _ = found_team(bob, hunt, "Larks")
    tablets = ann.get("{hunt}/tablets")
    expect tablets.int_at("days.size") == 3
    expect bob.get("{hunt}/tablets").body == tablets.body

    power_loss()
    start([])
    expect hal.get("{hunt}/tablets").body == tablets.body
  })
}

test "the host's seed decides the tablets" with scenarios {
  with_server(() => {
    hal = sign_up("hal")
    bodies = [1, 1, 2].map(seed => copy hal.get("{host_hunt(hal, seed)}/tablets").body)
    expect bodies[0] == bodies[1] and bodies[0] != bodies[2]
  })
}
