// Scenes run the real main on a simulated network, disk and clock.
import test_tabs { BrowserTab, css, open_tab }
import server/scenarios { Checkpoint, becomes_true, checkpoint }
import ./helpers/accounts { mailed_code, sign_in_by_form, signed_in }
import ./helpers/screens { downloaded, rows }

// Starts the server and runs a scene.
pub fn play(scene: fn()) {
  settings: [Str] = [
    "ADMIN_EMAIL=admin@example.com",
    "ADMIN_PASSWORD=a-password",
    "SMTP={scenarios.mail_relay_address("smtp")}",
    "MAIL_FROM=app@example.com",
    "SITE_URL=https://app.example",
  ]

  scenarios.run(main, settings: settings, scene)
}

// Chooses a password from an invitation's link, in a browser of their own, and signs in.
fn sign_in_by_link(mailbox: Str, since: Checkpoint) -> BrowserTab {
  tab = open_tab("/reset#{mailed_code(mailbox, since)}", browser: mailbox)
  tab.type("Password", "a-password")
  tab.click("Set password")
  tab.click("Sign in with it")
  sign_in_by_form(tab, mailbox, "a-password")
  tab
}

test "the README's example goes from invitations to a payroll run, with the figures that it gives"
    with scenarios, test_tabs {
  set_time_limit(2m)
  play(() => {
    (tab, since) = (signed_in("admin").open_tab("/people"), checkpoint())
    for name in ["Rae", "Ann", "Bo"] {
      tab.click("Invite someone")
      tab.type("Their name", name)
      tab.type("Their email", "{name.lower_ascii()}@example.com")
      tab.click("Invite")
    }

    (anns, bos) = (sign_in_by_link("ann", since), sign_in_by_link("bo", since))
    raes = sign_in_by_link("rae", since)

    tab.click("Appeals")
    tab.click("Open an appeal")
    tab.type("Who needs leave?", "Rae")
    tab.click("Rae (rae@example.com)")
    tab.type("Days needed, roughly", "5")
    tab.click("Open appeal")
    tab.click("Ask colleagues")
    for name in ["Ann", "Bo"] {
      tab.type("Colleagues", name)
      tab.click("{name} ({name.lower_ascii()}@example.com)")
    }

    tab.type("Days that each may give", "10")
    tab.click("Ask")
    for (donors, days) in [(anns, "6"), (bos, "3")] {
      donors.reload()
      donors.type("Days to offer", days)
      donors.click("Offer to Rae")
    }

    expect becomes_true(15s, () => raes.texts(css(".available")) == ["9 days available to you"])

    tab.click("Previous month")
    for day in [10, 11, 12] { tab.click("Feb {day}, 2027") }
    tab.click("Enter absence")
    expect tab.texts(css(".stats dd")) == ["5", "9", "3", "6"]
    expect rows(tab, "#donors")
      == ["Ann ann@example.com | 10 | 6 | 2 | 4", "Bo Gives next bo@example.com | 10 | 3 | 1 | 2"]
    expect becomes_true(15s, () => raes.texts(css(".available")) == ["6 days available to you"])

    tab.click("Deductions")
    tab.click("Confirm run")
    expect downloaded(tab, 1, "donors")[1..]
      == ["Ann,ann@example.com,2,0,2", "Bo,bo@example.com,1,0,1"]
    expect downloaded(tab, 1, "recipients")[1..]
      == [10, 11, 12].map(day => "Rae,rae@example.com,2027-02-{day},1")

    tab.back()
    tab.click("Close appeal")
    tab.click("Close and release")
    expect tab.texts(css("#donors thead th")).last() == "Released"
    expect rows(tab, "#donors")
      == ["Ann ann@example.com | 10 | 6 | 2 | 4", "Bo bo@example.com | 10 | 3 | 1 | 2"]
  })
}
