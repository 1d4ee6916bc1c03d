import test_tabs { css }
import server/scenarios
import ./account { guest }
import ./main { play }
import ./rugs { start_again, tie_all_red }
import ./workshops { gather, member_names }

with scenarios

test "twins are numbered as they join, and keep those names in the workshop and on its rugs"
    with test_tabs {
  play(() => {
    friends = gather(["Sam", "Sam", "sam", "Apprentice Pip"].map(name => guest(name)))
    [first, second, third, pip] = friends.clients else never
    expect member_names(pip, friends.id) == ["Sam", "Sam (2)", "sam (3)", "Apprentice Pip (2)"]
    host = first.open_tab("/workshops/{friends.id}")
    expect host.is_visible("Sam (2) calls") and host.is_visible("Remove sam (3)")
    start_again(friends, caller: "Sam")
    tie_all_red(friends)

    first.send(Server.workshops.leave(friends.id))
    expect member_names(pip, friends.id) == ["Sam (2)", "sam (3)", "Apprentice Pip (2)"]
    expect member_names(second, second.send(Server.workshops.open("Shed"))) == ["Sam"]

    second.send(Server.workshops.leave(friends.id))
    rug = third.open_tab("/workshops/{friends.id}/rugs/1")
    expect rug.is_visible("Sung by Sam")
    expect rug.texts(css(".loom h2")) == ["Sam (2)", "sam (3) (you)", "Apprentice Pip (2)"]
  })
}
