// Signing in and out, with care for a guest, who can't sign back in.
import calls
import widgets/dialog
import ../../src/account

// A query only speaks for whoever the page was loaded for, and another tab may have become a guest
// since. This asks about the browser as it is now.
port Site at "/" {
  is_guest() -> Bool at "GET /session/is_guest"
}

pub fn is_guest_now() -> Bool { await Site.is_guest() }

pub fn sign_in(email: Text, password: Text) {
  if await is_guest_now() {
    fail calls.invalid(
      "This browser is playing as a guest now. Reload the page, and sign out first."
    )
  }

  await Server.account.sign_in(email, password)
}

pub fn sign_out() {
  if await is_guest_now() {
    detail = "A guest can't sign back in, so you'll leave all of your workshops."
    is_sure = await dialog.confirm(
      "Sign out for good?",
      detail: detail,
      accept: "Sign me out",
      is_destructive: true,
    )
    if not is_sure { return }
  }

  Server.sign_out("/")
}
