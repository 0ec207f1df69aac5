import server/scenarios { wait }
import ../share/week { Week }
import ./main { play }
import ./scenes { add_site, joined, monday, posted_lobby, signed_in, tuesday }

test "a site is posted once a day, and only for that day" with scenarios {
  play(() => {
    dispatcher = signed_in("admin")
    lobby = posted_lobby(dispatcher)
    expect dispatcher.send(Server.posting.post(monday, lobby, 9)) fails e
      and e.message == "Lobby is already on today's roster."
    expect dispatcher.send(Server.posting.post(tuesday, lobby, 9)) fails e
      and e.message == "A site can only be posted for today."
    wait(15h)
    signed_in("admin").send(Server.posting.post(tuesday, lobby, 9))
  })
}

test "the space can be corrected, but not over someone else's change or after midnight"
    with scenarios {
  play(() => {
    dispatcher = signed_in("admin")
    lobby = posted_lobby(dispatcher)
    expect dispatcher.send(Server.posting.set_space(monday, lobby, Edit.of(6, 4))) == 4
    expect dispatcher.send(Server.posting.set_space(monday, lobby, Edit.of(6, 5))) fails e
      and e.code == "changed_elsewhere"
    wait(15h)
    expect signed_in("admin").send(Server.posting.set_space(monday, lobby, Edit.of(4, 5))) fails e
      and e.message == "That day is over, so its roster can't be changed."
  })
}

test "a driver can't post a site or change its space" with scenarios {
  play(() => {
    (dispatcher, ann) = (signed_in("admin"), joined("ann"))
    (lobby, depot) = (posted_lobby(dispatcher), add_site(dispatcher, "Depot", Week.all_alike(30)))
    expect ann.send(Server.posting.post(monday, depot, 9)) fails e and e.kind is :forbidden
    expect ann.send(Server.posting.set_space(monday, lobby, Edit.of(6, 9))) fails e
      and e.kind is :forbidden
  })
}
