// These call the server directly, so they pass whatever the page does.
import tasks
import server/scenarios { Reply, TestClient }
import ./main { play }
import ./helpers/friends { Friends, gather }
import ./helpers/people { accounts, guest, signed_in }
import ./helpers/rounds { board_of, play_line, start_round, three_red }

with scenarios

fn post_sign_out(client: TestClient) -> Reply { client.post("/_calls/sign_out", "") }

fn member_count(friends: Friends) -> Int {
  friends.clients[0].send(Server.workshops.details(friends.id)).members.size
}

test "a guest who signs out leaves every workshop, and nobody is left waiting for them" {
  play(() => {
    (friends, bo) = (gather(accounts(["ann"])), guest("bo"))
    ann = friends.clients[0]

    // Bo owes an answer in Ann's workshop, is the host of a second, and is alone in a third.
    _ = bo.send(Server.workshops.join(friends.code))
    start_round(friends)
    play_line(friends, three_red, [])
    hosted = bo.send(Server.workshops.details(bo.send(Server.workshops.open("Cellar"))))
    alone = bo.send(Server.workshops.details(bo.send(Server.workshops.open("Shed"))))
    _ = ann.send(Server.workshops.join(hosted.code))

    expect post_sign_out(bo).status() == 204
    expect bo.send(Server.workshops.mine()) fails e and e.kind is :signed_out
    expect member_count(friends) == 1
    expect board_of(friends, 0).knotters.all(it => it.player.is_apprentice and it.has_answered)
    expect ann.send(Server.workshops.details(hosted.id)).you_are_host
    expect ann.send(Server.workshops.join(alone.code)) fails e and e.kind is :not_found
  })
}

test "someone with an account signs out of one device, and keeps their workshops" {
  play(() => {
    (friends, phone) = (gather(accounts(["ann", "bo"])), signed_in("bo"))
    expect post_sign_out(friends.clients[1]).status() == 204
    expect friends.clients[1].send(Server.workshops.mine()) fails e and e.kind is :signed_out
    expect phone.send(Server.workshops.mine()).size == 1
  })
}

test "a guest who joins in one tab while signing out in another isn't left behind" {
  play(() => {
    (friends, bo) = (gather(accounts(["ann"])), guest("bo"))
    simulate(only: [], () => {
      replies = tasks.map_index(2, i => {
        if i == 0 { post_sign_out(bo) } else { bo.post_call(Server.workshops.join(friends.code)) }
      })

      expect replies[0].status() == 204 and replies[1].status() is 200 | 401
      expect member_count(friends) == 1
    })
  })
}

test "a guest stays signed in until they've left, even if the server crashes or its disk fails" {
  play(() => {
    (friends, bo) = (gather(accounts(["ann"])), guest("bo"))
    _ = bo.send(Server.workshops.join(friends.code))
    _ = simulate(() => post_sign_out(bo))
    is_signed_in = bo.post_call(Server.account.my_name()).status() == 200
    expect post_sign_out(bo).status() == if is_signed_in { 204 } else { 401 }
    expect member_count(friends) == 1
  })
}
