import server/scenarios { anonymous }
import ./main { play }
import ./office { open_for }
import ./people { invited }

with scenarios

test "only an officer opens an appeal, and only for someone else who works here" {
  play(() => {
    ((olga, olga_id), (rae, rae_id), (_, leaver_id)) =
      (invited("olga", :officer), invited("rae"), invited("lee"))
    olga.send(Server.people.set_disabled(leaver_id, true))

    expect open_for(anonymous(), rae_id) fails e and e.kind is :signed_out
    expect open_for(rae, olga_id) fails e and e.kind is :forbidden
    expect open_for(olga, olga_id) fails e and e.message.contains("Another officer")
    expect open_for(olga, leaver_id) fails e and e.message.contains("no longer has an account")
    expect open_for(olga, "nobody") fails e and e.message.contains("no longer has an account")
    _ = open_for(olga, rae_id)
  })
}
