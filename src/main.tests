// The listener and its connections. What players see is tested by subject, in scenarios/.
import sockets
import server/scenarios { checkpoint, send_sigterm, wait }
import ./scenarios/players { gather, receive, send }

pub fn with_server(scenario: fn()) {
  scenarios.run(main, settings: ["--listen", "127.0.0.1:8090"], scenario)
}

test "a shutdown says goodbye, and doesn't wait for an idle player" with scenarios {
  with_server(() => {
    _ = gather(1)
    since = checkpoint()
    send_sigterm()
    expect receive("Ann") == "The server is shutting down. Goodbye.\n"
    expect since.exit_codes() == [0]
  })
}

test "a web page can't post commands" with scenarios {
  with_server(() => {
    party = gather(1)
    _ = send("browser", "POST / HTTP/1.1\r\nHost: localhost\r\n\r\njoin {party.code} spy")
    expect receive("Ann") == ""
  })
}

test "a client that isn't in a room is dropped after ten silent minutes" with scenarios {
  with_server(() => {
    _ = receive("Zed")
    wait(9m + 50s)
    expect receive("Zed") == ""
    wait(1m)
    expect receive("Zed") == "You were silent for too long. Goodbye.\n"
  })
}

// The simulated network has no TCP timers, so this goes by what the system is asked to do, and
// slow/silence.py tries the real thing.
test "however a player gets in, their connection ends within 75 silent seconds, but outlasts ten"
    with scenarios {
  with_server(() => {
    party = gather(2)
    line = each("host zed", "join {party.code} zed", party.rejoins["Bob"])
    earlier = Sockets.set_option.calls.size
    _ = send("phone", line)

    var times = Map<sockets.SocketOption, Duration>()
    for call in Sockets.set_option.calls[earlier..] {
      if call.args.value is :time(time) { times[call.args.what] = time }
    }

    expect times.has(:user_timeout)
      and times.has(:keepalive_idle)
      and times.has(:keepalive_interval)
    (patience, interval) = (times[:user_timeout], times[:keepalive_interval])

    // At worst, a line is sent just as the probes give up, and is then waited for in its turn.
    expect patience + interval + patience <= 75s

    // At worst, a break begins just as the first probe is due.
    expect times[:keepalive_idle] + 10s + interval < patience
  })
}
