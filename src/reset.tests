import test_tabs { open_tab }
import server/scenarios { anonymous, checkpoint }
import ./account
import ./main { play }
import ./workshops
import ./helpers/people { guest, joined, mailed_code, sign_in_by_form }

test "a mailed link replaces a forgotten password, and works once" with scenarios, test_tabs {
  play(() => {
    (old_session, tab, since) = (joined("ann"), open_tab("/"), checkpoint())
    tab.click("Forgot your password?")
    tab.type("Email", "ann@example.com")
    tab.click("Send a link")
    code = mailed_code("ann", since)

    tab.visit("/reset#{code}")
    tab.type("Password", "another-password")
    tab.click("Set password")
    tab.click("Sign in with it")
    sign_in_by_form(tab, "ann", "another-password")
    expect tab.is_visible("Your menu")
    expect old_session.send(Server.account.my_name()) fails e and e.kind is :signed_out
    expect anonymous().send(Server.reset.set_password(code, "a-third-password")) fails _
  })
}

test "a guest who resets an account's password is asked before they're signed out for good"
    with scenarios, test_tabs {
  play(() => {
    (_, bo, since) = (joined("ann"), guest("bo"), checkpoint())
    _ = bo.send(Server.workshops.open("Cellar"))
    _ = anonymous().send(Server.reset.send_link("ann@example.com"))
    tab = bo.open_tab("/reset#{mailed_code("ann", since)}")
    tab.type("Password", "another-password")
    for button in ["Set password", "Sign in with it"] { tab.click(button) }
    expect tab.is_visible("Sign out for good?")
    expect bo.send(Server.workshops.mine()).size == 1

    tab.click("Sign me out")
    sign_in_by_form(tab, "ann", "another-password")
    expect tab.is_visible("Your menu")
  })
}
