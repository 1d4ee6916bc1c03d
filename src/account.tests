import test_tabs { css, open_tab }
import server/scenarios { anonymous, checkpoint }
import ./main { play }
import ./workshops
import ./helpers/friends { gather }
import ./helpers/people { accounts, joined, mailed_code, post_join, sign_in_by_form }

test "signing in takes the right password, which its owner can change" with scenarios, test_tabs {
  play(() => {
    (_, tab) = (joined("ann"), open_tab("/"))
    sign_in_by_form(tab, "ann", "a-wrong-one")
    expect tab.is_visible("Those details don't match an account.")
    sign_in_by_form(tab, "ann", "a-password")
    tab.visit("/account")
    tab.type("Current password", "a-password")
    tab.type("New password", "another-password")
    tab.click("Change password")
    expect tab.is_visible("Your password has been changed.")
  })
}

test "nobody joins without the code that was mailed to their address" with scenarios {
  play(() => {
    since = checkpoint()
    _ = post_join("ann", none)
    expect post_join("bo", mailed_code("ann", since)).contains("That code is wrong")
    expect anonymous().send(Server.account.sign_in("bo@example.com", "a-password")) fails _
  })
}

test "an invited friend plays as a guest, and frees their seat by signing out"
    with scenarios, test_tabs {
  play(() => {
    friends = gather(accounts(["ann"]))
    tab = open_tab("/join/{friends.code}")
    expect tab.is_visible("You're invited to play")
    tab.type("What shall we call you?", "Bo")
    tab.click("Play as a guest")
    tab.click("Take a seat")
    expect friends.clients[0].send(Server.workshops.details(friends.id)).members[1].name == "Bo"

    tab.visit("/account")
    expect tab.has_text(css("main"), "You're playing as a guest")
    for button in ["Your menu", "Sign out", "Sign me out"] { tab.click(button) }
    expect tab.is_visible("Play right away")
    expect friends.clients[0].send(Server.workshops.details(friends.id)).members.size == 1

    // The next person at that browser starts afresh.
    tab.type("What shall we call you?", "Cy")
    tab.click("Play as a guest")
    expect tab.has_text(css("main"), "You aren't in a workshop yet.")
  })
}

test "a sign-in form that was left open doesn't take the place of a guest"
    with scenarios, test_tabs {
  play(() => {
    friends = gather(accounts(["ann"]))
    (_, left_open, tab) = (joined("bo"), open_tab("/"), open_tab("/join/{friends.code}"))
    tab.type("What shall we call you?", "Bo")
    for button in ["Play as a guest", "Take a seat"] { tab.click(button) }

    sign_in_by_form(left_open, "bo", "a-password")
    expect left_open.has_text(css("main"), "This browser is playing as a guest now.")
    tab.visit("/")
    expect tab.texts(css(".tile h2")) == ["The Attic"]
  })
}

test "someone with an account reads the rules, and signs out at once" with scenarios, test_tabs {
  play(() => {
    tab = joined("ann").open_tab("/")
    tab.click("How to play")
    expect tab.is_visible("The caller sings")
    for button in ["Got it", "Your menu", "Sign out"] { tab.click(button) }
    expect tab.is_visible("Play right away")
  })
}
