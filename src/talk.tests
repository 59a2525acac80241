// Floods and slow readers, against the real main on a simulated network and clock.
import tasks
import server/scenarios { wait }
import ./tests/scene { RawClient, with_server }
import ./wording

test "a client that types far ahead of its reading loses no answers, even once it has finished"
    with scenarios {
  ending = each("quit\nhelp\n", "")
  with_server(() => {
    ann = RawClient()
    ann.type_in("help\n".repeat(300) + ending)
    Net.shutdown(ann.socket)
    wait(10m)
    goodbye = if ending == "" { "" } else { "Goodbye.\n" }
    expect ann.read_until_pause() == wording.welcome + wording.help.repeat(300) + goodbye
  })
}

test "a player in a game who types far ahead loses no answers, so long as she keeps reading"
    with scenarios {
  with_server(() => {
    ann = RawClient.joined_as("ann")
    eve = RawClient.joined_as("eve")
    expect eve.ask("start\n").contains("ann to rise from C E G.")
    _ = ann.read_until_pause()
    expect ann.ask("help\n".repeat(300)) == wording.help.repeat(300)
  })
}

test "a client that reads none of its answers is dropped after an hour" with scenarios {
  with_server(() => {
    ann = RawClient.joined_as("ann")
    ann.type_in("help\n".repeat(300))
    wait(59m)
    expect RawClient().ask("tables\n").ends_with("Table main: ann.\n")
    wait(3m)
    expect RawClient().ask("tables\n").contains("No table is waiting")
  })
}
