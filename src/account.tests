import test_tabs { css, open_tab }
import server/scenarios { anonymous }
import ./main { play }
import ./scenes { joined, sign_in_by_form }

test "signing in takes the right password, which its owner can change" with scenarios, test_tabs {
  play(() => {
    (_, tab) = (joined("ann"), open_tab("/"))
    sign_in_by_form(tab, "ann", "a-wrong-one")
    expect tab.is_visible("Those details don't match an account.")
    sign_in_by_form(tab, "ann", "a-password")
    tab.visit("/account")
    tab.type("Current password", "a-password")
    tab.type("New password", "another-password")
    tab.click("Change password")
    expect tab.is_visible("Your password has been changed.")
  })
}

test "a visitor can sign in or ask for a link, and is told to ask for an invitation"
    with scenarios, test_tabs {
  play(() => {
    tab = open_tab("/")
    expect tab.texts(css("label, button, a, small")) == [
      "Email",
      "Password",
      "Sign in",
      "Forgot your password?",
      "New here? Ask your dispatcher for an invitation.",
    ]
    expect tab.count(css("input")) == 2
  })
}

// The page never makes this call, so its fields are spelled out as a caller would send them.
test "nobody can sign up by themselves, with or without a code" with scenarios {
  play(() => {
    details = `{"name":"bo","email":"bo@example.com","password":"a-password"`
    reply = anonymous().post("/_calls/account/join", details + each("}", `,"code":"123456"}`))
    expect reply.status() == 403 and reply.contains("You need an invitation to join.")
    expect anonymous().send(Server.account.sign_in("bo@example.com", "a-password")) fails _
  })
}
