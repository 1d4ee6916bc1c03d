import server/scenarios { kill, wait }
import ./account { joined }
import ./main { play }
import ./workshops { Friends, gathered }

with scenarios

// Who is asking, and how many seconds each has left, to the nearest.
fn requests(friends: Friends) -> List<(Text, Int)> {
  seen = friends.host().send(Server.workshops.details(friends.id))
  seen.host_requests.map(it => (copy it.asker.name, (it.time_left.ms() + 500) / 1000))
}

test "each member has one request, which neither asking again nor a restart sets back" {
  play(() => {
    friends = gathered(["ann", "bo", "cy"])
    [ann, bo, cy] = friends.clients else never
    asking = Server.hosting.ask(friends.id)
    expect ann.send(asking) fails e and e.message == "You're the host already."
    expect joined("mal").send(asking) fails e and e.kind is :not_found
    bo.send(asking)
    wait(45s)
    for member in [copy cy, copy bo] { member.send(asking) }
    expect requests(friends) == [("bo", 75), ("cy", 120)]

    kill()
    wait(90s)
    scenarios.start([])
    expect requests(friends) == [("bo", 0), ("cy", 30)]
  })
}

test "an asker withdraws their own request, and the host's answer ends them all" {
  play(() => {
    friends = gathered(["ann", "bo", "cy", "di"])
    [ann, bo, ..] = friends.clients else never
    for member in friends.clients[1..] { member.send(Server.hosting.ask(friends.id)) }
    bo.send(Server.hosting.withdraw(friends.id))
    expect bo.send(Server.hosting.stay(friends.id)) fails e and e.kind is :forbidden
    expect requests(friends) == [("cy", 120), ("di", 120)]
    ann.send(Server.hosting.stay(friends.id))
    expect requests(friends).is_empty()
  })
}

test "a request ends when its asker is removed, and they all do when the host leaves" {
  play(() => {
    friends = gathered(["ann", "bo", "cy", "di"])
    ann = friends.clients[0]
    for member in friends.clients[1..] { member.send(Server.hosting.ask(friends.id)) }
    ann.send(Server.workshops.remove(friends.id, friends.member_id("cy")))
    expect requests(friends) == [("bo", 120), ("di", 120)]
    ann.send(Server.workshops.leave(friends.id))
    expect requests(friends).is_empty()
  })
}
