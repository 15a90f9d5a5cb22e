// Today's server, on data that version 689eba9 saved in a scene. Ann offered 5 days to each of two
// appeals, and covers 1 February in Di's, and 2 and 3 February in Rae's. Olga then canceled Di's
// invitation, which can't be done any more, so Di has an appeal and no account.
import test_tabs
import server/scenarios { anonymous, kill, start, write_file }
import ./account { signed_in }
import ./deductions { downloaded }
import ./main { play }
import ./office { Office, rows }
import ./appeals

with scenarios

const saved_files = embed "saved_by_689eba9/"

fn play_on_older_data(scene: fn()) {
  play(() => {
    kill()
    for (name, contents) in saved_files { write_file("data/{name}", contents) }
    start([])
    scene()
  })
}

fn appeal_for(name: Str) -> Office {
  olga = signed_in("olga")
  found =
    olga.send(Server.appeals.list()).first_where(it => it.recipient == name) else panic("it's gone")
  Office { olga, rae: anonymous(), rae_id: found.recipient_id, id: found.id }
}

test "case 5: a run pays a recipient who has no account, and the next takes a day back"
    with test_tabs {
  set_time_limit(2m)
  is_closed = each(false, true)
  play_on_older_data(() => {
    dis = appeal_for("di")
    if is_closed { dis.close() }
    tab = dis.olga.open_tab("/deductions")
    expect tab.value("Cutoff date") == "2027-02-28"
    expect rows(tab, "#donors-sheet") == ["ann | ann@example.com | 3 | 0 | 3"]
    expect rows(tab, "#recipients-sheet") == [
      "di | 2027-02-01 | 1",
      "rae | rae@example.com | 2027-02-02 | 1",
      "rae | rae@example.com | 2027-02-03 | 1",
    ]
    tab.click("Confirm run")
    expect downloaded(tab, 1, "donors")[1..] == ["ann,ann@example.com,3,0,3"]
    expect downloaded(tab, 1, "recipients")[1..] == [
      "di,,2027-02-01,1", "rae,rae@example.com,2027-02-02,1", "rae,rae@example.com,2027-02-03,1",
    ]

    dis.remove(1)
    tab.reload()
    tab.click("Confirm run")
    expect downloaded(tab, 2, "donors")[1..] == ["ann,ann@example.com,0,1,-1"]
    expect downloaded(tab, 2, "recipients")[1..] == ["di,,2027-02-01,-1"]
  })
}
