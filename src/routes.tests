import server/scenarios { checkpoint }
import ./account { joined }
import ./main { play }
import ./puzzles { open_puzzle }

with scenarios

test "a puzzle's id, which is all that its invitation link takes, stays out of the log" {
  play(() => {
    (rima, since) = (joined("rima"), checkpoint())
    id = open_puzzle(rima)
    expect since.was_logged("/_calls/puzzles/start_testing") and not since.was_logged(id)
  })
}
