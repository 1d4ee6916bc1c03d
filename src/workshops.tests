// Workshops that are opened, joined and left by calling the server directly, as anyone could.
import tasks
import test_tabs
import server/scenarios { anonymous }
import ./main { play }
import ./helpers/friends { gather, member_names }
import ./helpers/people { accounts, joined }

with scenarios

test "a visitor can't open a workshop, and nobody can be in more than twenty" {
  play(() => {
    expect anonymous().send(Server.workshops.open("Attic")) fails e and e.kind is :signed_out
    ann = joined("ann")
    for _ in 0..20 { _ = ann.send(Server.workshops.open("Attic")) }
    expect ann.send(Server.workshops.open("Attic")) fails e
      and e.message == "You're in 20 workshops already. Leave one first."
    expect ann.send(Server.workshops.join(gather(accounts(["bo"])).code)) fails e
      and e.message.contains("20 workshops")
  })
}

test "a friend joins once, however the code is typed, and a wrong code opens nothing" {
  play(() => {
    (friends, bo) = (gather(accounts(["ann"])), joined("bo"))
    expect bo.send(Server.workshops.join("AAAA-AAAA")) fails e and e.kind is :not_found
    expect bo.send(Server.workshops.details(friends.id)) fails e and e.kind is :not_found
    expect bo.send(Server.workshops.join(friends.code.lower_ascii().replace("-", " ")))
      == friends.id
    expect bo.send(Server.workshops.join(friends.code)) == friends.id
    expect member_names(bo, friends.id) == ["ann", "bo"]
  })
}

test "three people race for the last two places, and exactly two get in" {
  play(() => {
    friends = gather(accounts(["ann", "bo"]))
    racers = ["cy", "di", "ed"].map(name => joined(name))
    simulate(only: [], () => {
      replies = tasks.map_index(3, i => racers[i].post_call(Server.workshops.join(friends.code)))
      expect replies.count(reply => reply.status() == 200) == 2
      expect replies.count(reply => reply.contains("That workshop is full.")) == 1
    })
  })
}

test "only the host removes someone, who can't come back with the old invitation" {
  play(() => {
    friends = gather(accounts(["ann", "bo", "cy"]))
    [ann, bo, cy] = friends.clients else never
    removing_cy = Server.workshops.remove(friends.id, friends.member_id("cy"))
    expect bo.send(removing_cy) fails e and e.message == "Only the host can do that."
    ann.send(removing_cy)
    expect ann.send(removing_cy) fails e and e.message == "They've already left."
    expect member_names(bo, friends.id) == ["ann", "bo"]
    expect cy.send(Server.workshops.details(friends.id)) fails e and e.kind is :not_found
    expect cy.send(Server.workshops.join(friends.code)) fails e and e.kind is :not_found
  })
}

test "only the host changes the invitation" with test_tabs {
  play(() => {
    friends = gather(accounts(["ann", "bo"]))
    expect not friends.tabs()[1].is_visible("Change the invitation")
    expect friends.clients[1].send(Server.workshops.change_invitation(friends.id)) fails e
      and e.message == "Only the host can do that."
  })
}

test "a host who leaves is followed by the next to have joined, and the last out closes up" {
  play(() => {
    friends = gather(accounts(["ann", "bo", "cy"]))
    [ann, bo, cy] = friends.clients else never
    ann.send(Server.workshops.leave(friends.id))
    expect bo.send(Server.workshops.details(friends.id)).you_are_host
    expect not cy.send(Server.workshops.details(friends.id)).you_are_host
    for member in [bo, cy] { member.send(Server.workshops.leave(friends.id)) }
    expect ann.send(Server.workshops.join(friends.code)) fails e and e.kind is :not_found
  })
}
