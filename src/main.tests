// The options and the clock. The other scenes are in src/scenes, with a file for each subject.
import server/scenarios { wait }
import ./scenes/helpers { publish, receive, send, with_server }

with scenarios

test "the operator has to state each link once, with a capacity" {
  scenarios.run(main, autostart: false, () => {
    links = each("", "--link radio", "--link radio=0", "--link radio=1 --link radio=2")
    expect scenarios.run_command("--listen 127.0.0.1:8090 {links}").exit_code == 2
  })
}

test "a tick may last from a millisecond to a minute" {
  (tick, micros) = each((1ms, 1000), (1m, 60_000_000))
  with_server(tick, () => { expect send("a", "clock\n").ends_with(" {micros}\n") })
}

test "a tick that's any shorter or longer is a bad option" {
  scenarios.run(main, autostart: false, () => {
    tick = each("999us", "61s")
    result = scenarios.run_command("--listen 127.0.0.1:8090 --link radio=100 --tick {tick}")
    expect result.exit_code == 2 and result.stderr.contains("--tick")
  })
}

test "the clock counts ticks" {
  with_server(() => {
    expect send("a", "clock\n") == "ok 0 1000000\n"
    wait(30s)
    expect send("a", "clock\n") == "ok 30 1000000\n"
  })
}

test "ticks that the machine missed aren't made up in a burst" {
  with_server(() => {
    expect send("logger", "declare log 1000 100\n") == "ok\n"
    expect send("archive", "subscribe log radio 100\n") == "ok\n"
    expect publish("logger", "x".repeat(1000)) == "ok 0\n"

    scenarios.main_host().pause(10s)
    wait(10s)
    expect send("timekeeper", "clock\n") == "ok 1 1000000\n"
    expect receive("archive").size == 20
    wait(1s)
    expect receive("archive").size == 20
  })
}
