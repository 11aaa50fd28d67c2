// A sender is asked for just what's missing, and `watch` reminds it.
import server/scenarios { read_file, run_command, start_command, wait }
import ../main { with_inbox }
import ./helpers/box {
  exchange, log_of, names_in, replies, run, send, status, take_all, taken_back, waive,
}

test "a request lists every gap, and is withdrawn when they're filled" with scenarios {
  with_inbox(() => {
    _ = exchange("a.1.2 a.1.6 b.1.1")
    expect read_file("box/outbox/a.request") == "missing a 1.1\nmissing a 1.3-1.5\n"
    expect read_file("box/outbox/b.request") is none
    _ = exchange("a.1.1 a.1.3")
    expect read_file("box/outbox/a.request") == "missing a 1.4-1.5\n"
    _ = exchange("a.1.4 a.1.5")
    expect read_file("box/outbox/a.request") is none
  })
}

test "whatever fails, the next run leaves the right requests" with scenarios {
  with_inbox(() => {
    _ = exchange("a.1.2")
    _ = take_all("outbox")
    run()
    send("a.1.1 b.1.2")
    _ = simulate(() => run_command("run box"))
    run()
    expect replies() == ["received a.1.1", "received b.1.2", "missing b 1.1"]
  })
}

test "whatever fails, a request doesn't outlast all else that's known of its sender"
    with scenarios {
  with_inbox(() => {
    send("a.1.3.end")
    _ = simulate(() => run_command("run box"))
    _ = take_all("spool")
    run()
    expect names_in("outbox").has("a.request") == status().contains("missing")
  })
}

test "watch asks again when the gaps change or a reminder is due, and not otherwise"
    with scenarios {
  with_inbox(() => {
    send("a.1.2")
    watching = start_command("watch box --remind 1m")
    wait(1s)
    expect replies() == ["received a.1.2", "missing a 1.1"]
    send("a.1.3")
    wait(55s)
    expect replies() == ["received a.1.3"]
    wait(15s)
    expect replies() == ["missing a 1.1"]
    send("a.1.5")
    wait(1s)
    expect replies() == ["received a.1.5", "missing a 1.1\nmissing a 1.4"]
    watching.signal(:kill)
  })
}

test "watch reminds more often than it would otherwise make a pass" with scenarios {
  with_inbox(() => {
    send("a.1.2")
    watching = start_command("watch box --remind 2s")
    wait(1s)
    _ = replies()
    wait(2s)
    expect replies() == ["missing a 1.1"]
    watching.signal(:kill)
  })
}

test "watch asks again if what was taken back returns before its next pass" with scenarios {
  with_inbox(() => {
    (name, command) = each(("a.1.3", "reject box a 1.3"), ("a.1.3.end", "reopen box a 1"))
    send(name)
    watching = start_command("watch box")
    wait(1s)
    _ = replies()
    _ = log_of(command)
    expect replies() == [taken_back(name)]
    send(name)
    wait(1s)
    expect replies() == ["received {name}", "missing a 1.1-1.2"]
    watching.signal(:kill)
  })
}

// Plays a scene while `watch` can't make a pass.
fn between_passes(watching: scenarios.HostProcess, scene: fn()) {
  watching.signal(:stop)
  scene()
  watching.signal(:cont)
  wait(11s)
}

test "watch corrects a request that a run wrote, though its own was for the same gaps"
    with scenarios {
  with_inbox(() => {
    send("a.1.1 a.1.3")
    watching = start_command("watch box")
    wait(1s)
    between_passes(watching, () => {
      _ = exchange("a.1.5")
      expect read_file("box/outbox/a.request") == "missing a 1.2\nmissing a 1.4\n"
      send("a.1.4")
    })

    expect names_in("spool").is_empty()
    expect read_file("box/outbox/a.request") == "missing a 1.2\n"
    watching.signal(:kill)
  })
}

type Errand = run | waive | reject
type Timing = before_errand | after_errand | not_at_all

// Each round has the next two numbers. A waiver names the first, and a reject the second.
data Meanwhile { arrivals: [Timing; 2], errand: Errand, is_mailed: Bool }

fn Meanwhile.send_all(self, first: Int, timing: Timing) {
  for at, arrival in @arrivals {
    if arrival == timing { send("a.1.{first + at}") }
  }
}

test "whatever other commands do between watch's passes, an unsent request lists just the gaps" (
  rounds: [Meanwhile; 6],
) with scenarios {
  with_inbox(() => {
    send("a.1.2")
    watching = start_command("watch box --remind 1h")
    wait(1s)
    for at, round in rounds {
      first = 3 + 2 * at
      between_passes(watching, () => {
        round.send_all(first, :before_errand)
        match round.errand {
          :run => run()
          :waive => _ = waive("a 1.{first}")
          :reject => _ = run_command("reject box a 1.{first + 1}")
        }

        if round.is_mailed { _ = replies() }
        round.send_all(first, :after_errand)
      })

      gaps = status().lines().filter(line => line.starts_with("missing"))
      if read_file("box/outbox/a.request") is some(request) { expect request.lines() == gaps }
    }

    // Once it's sent, it isn't repeated.
    _ = replies()
    wait(1m)
    expect replies().is_empty()
    watching.signal(:kill)
  })
}
