import test_tabs { css, open_tab }
import server/scenarios { anonymous, checkpoint, wait }
import ./main { play }
import ./helpers/accounts { joined, sign_in_by_form }

test "signing in takes the right password, which its owner can change" with scenarios, test_tabs {
  play(() => {
    (_, tab) = (joined("ann"), open_tab("/"))
    sign_in_by_form(tab, "ann", "a-wrong-one")
    expect tab.is_visible("Those details don't match an account.")
    sign_in_by_form(tab, "ann", "a-password")
    tab.visit("/account")
    tab.type("Current password", "a-password")
    tab.type("New password", "another-password")
    tab.click("Change password")
    expect tab.is_visible("Your password has been changed.")
  })
}

test "a visitor can only sign in, and is told to ask for an invitation" with scenarios, test_tabs {
  play(() => {
    tab = open_tab("/")
    expect tab.is_visible("New here? Ask your personnel officer for an invitation.")
    expect tab.texts(css("label")) == ["Email", "Password"]
    expect tab.texts(css("button, a")) == ["Sign in", "Forgot your password?"]
  })
}

test "a request to join is refused, with or without a code" with scenarios {
  code: Text? = each(none, "", "123456")
  play(() => {
    since = checkpoint()
    expect anonymous().send(Server.account.join("bo", "bo@example.com", "a-password", code)) fails e
      and e.kind is :forbidden
      and e.message == "You need an invitation to join."
    wait(1m)
    expect since.outgoing_calls("MAIL").is_empty()
    expect anonymous().send(Server.account.sign_in("bo@example.com", "a-password")) fails _
  })
}
