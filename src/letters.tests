import server/scenarios { checkpoint, kill, last_as_reply, start, wait }
import ./main { play }
import ./helpers/calendar { february }
import ./helpers/office { Office }

test "a colleague is told when they're asked, and a donor how their offer ended" with scenarios {
  play(() => {
    (appeal, since_asking) = (Office().appeal, checkpoint())
    _ = (appeal.new_donor("ann", 5), appeal.new_donor("bo", 0))
    wait(1m)
    expect last_as_reply(since_asking.outgoing_calls("MAIL bo@example.com"))
      .contains("up to 10 days")

    since_closing = checkpoint()
    appeal.enter([february(1), february(2)])
    appeal.close()
    kill()
    start([])
    wait(5m)
    letter = last_as_reply(since_closing.outgoing_calls("MAIL ann@example.com"))
    expect letter.contains("Used: 2") and letter.contains("Released to you: 3")
    for name in ["bo", "rae"] {
      expect since_closing.outgoing_calls("MAIL {name}@example.com").is_empty()
    }
  })
}
