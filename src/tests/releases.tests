// Each message is released once and in order, and none that has a receipt is lost.
import tasks
import server/scenarios { power_loss, run_command, set_disk_fault }
import ../main { with_inbox }
import ./helpers/box { all_names_in, collect, exchange, names_in, replies, run, send, take_all }
import ./helpers/faults { Interruption, at_each_file_operation, interrupt }
import ./helpers/inputs { Id, three_messages, whole_order }
import ./helpers/spoiling { RecordSpoiling, record_folders, record_in }

test "messages are released under names that sort in order" with scenarios {
  with_inbox(() => {
    in_order = "a.1.1 a.1.2 a.1.3 a.1.4 a.1.5 a.1.6 a.1.7 a.1.8 a.1.9 a.1.10"
    send(in_order)
    run()
    expect names_in("collection").last() == "a.000001.000000000010"
    expect collect() == in_order
    expect all_names_in(each("spool", "held", "collection")).is_empty()
  })
}

test "a gap holds back only its own sender, until it's filled" with scenarios {
  with_inbox(() => {
    expect exchange("a.1.1 a.1.3 a.1.4 b.1.1") == "a.1.1 b.1.1"
    expect exchange("b.1.2") == "b.1.2"
    expect exchange("a.1.2") == "a.1.2 a.1.3 a.1.4"
  })
}

test "a repeat isn't released, though the first was collected" with scenarios {
  with_inbox(() => {
    expect exchange("a.1.1 a.1.3") == "a.1.1"
    expect exchange("a.1.1 a.01.001 a.1.3") == ""
    expect exchange("a.1.2") == "a.1.2 a.1.3"
    expect names_in("spool").is_empty()
  })
}

test "every arrival gets a receipt, even one that's early or a repeat" with scenarios {
  with_inbox(() => {
    for _ in 0..2 {
      _ = exchange("a.1.1 a.1.3")
      expect names_in("outbox") == ["a.1.1.receipt", "a.1.3.receipt", "a.request"]
      expect replies() == ["received a.1.1", "received a.1.3", "missing a 1.2"]
    }
  })
}

test "a message that can't be stored gets no receipt" with scenarios {
  with_inbox(() => {
    send("a.1.1")
    set_disk_fault(each(:full, :error))
    run(exit_code: 1)
    expect replies().is_empty() and names_in("spool") == ["a.1.1"]
  })
}

// Leaves one message held, and the other two in the spool.
fn send_three() {
  expect exchange("a.1.2") == ""
  _ = replies()
  send("a.1.1 a.1.3")
}

// A second interruption comes after the collector has been, to undo whatever wasn't synced.
test "whatever fails, each message is released once and in order" with scenarios {
  with_inbox(() => {
    send_three()
    _ = simulate(() => run_command("run box"))
    var collected = take_all("collection")
    if each(false, true) { power_loss() }

    for _ in 0..2 {
      send(three_messages)
      run()
      collected.append(take_all("collection"))
      power_loss()
    }

    run()
    expect collected.join(" ") == three_messages
    for folder in ["spool", "held", "collection"] { expect all_names_in(folder).is_empty() }
  })
}

test "whatever fails, a message that has a receipt isn't lost" with scenarios {
  with_inbox(() => {
    send_three()
    _ = simulate(() => tasks.map_index(2, _ => run_command("run box")))
    received = replies()
    power_loss()

    // The spool is lost too, and the sender only resends what has no receipt.
    _ = take_all("spool")
    for name in ["a.1.1", "a.1.3"] {
      if not received.has("received {name}") { send(name) }
    }

    run()
    expect collect() == three_messages
  })
}

test "whatever fails, the next run writes the receipts that are owed" with scenarios {
  with_inbox(() => {
    send_three()
    _ = simulate(() => run_command("run box"))
    run()
    power_loss()
    expect all_names_in("outbox") == ["a.1.1.receipt", "a.1.3.receipt"]
    expect collect() == three_messages
  })
}

test "a run removes the half-written files that a kill left" with scenarios {
  with_inbox(() => {
    send("a.1.2 b.1.1.end")
    _ = simulate(() => run_command("run box"))
    _ = take_all("spool")  // Saving the same file again would also remove it.
    run()
    for folder in ["held", "memory", "mirror", "outbox"] {
      expect all_names_in(folder) == names_in(folder)
    }
  })
}

test "a collector and a sender can act at any point in a run" with scenarios {
  with_inbox(() => {
    send_three()
    (result, early) = at_each_file_operation(
      250,
      () => run_command("run box"),
      () => {
        send(three_messages)
        take_all("collection")
      },
    )

    expect result.exit_code == 0
    run()
    expect ((early else []) + take_all("collection")).join(" ") == three_messages
  })
}

data Round { sent: (Id, Id), waived: Id?, interruption: Interruption, is_collected: Bool }

// Plays the rounds, lets the sender finish, and checks all that the collector got.
fn check_promise(rounds: [Round], after_round: fn(Int)) {
  all = whole_order.map(id => "a.{id}")
  var collected = List<Text>(), answers = List<Text>()
  var may_be_waived = Set<Text>(), surely_waived = Set<Text>()
  for at, round in rounds {
    send("{all[round.sent.0]} {all[round.sent.1]}")
    if round.waived is some(id) and not all[id].ends_with(".end") {
      may_be_waived.add(all[id])
      code = interrupt("waive box a {whole_order[id]}", round.interruption)
      if code == 0 { surely_waived.add(all[id]) }
    } else {
      _ = interrupt("run box", round.interruption)
    }

    if round.is_collected { collected.append(take_all("collection")) }
    answers.append(replies())
    after_round(at)
  }

  // The spool is lost, and the sender only resends what has no receipt.
  _ = take_all("spool")
  send(all.filter(name => not answers.has("received {name}")).join(" "))
  run()
  collected.append(take_all("collection"))
  answers.append(replies())

  refused = all.filter(name => not answers.has("received {name}"))
  for name in refused {
    expect may_be_waived.has(name)
    expect answers.has("refused {name}: it came after its number had been waived")
  }

  expect surely_waived.all(name => refused.has(name))
  expect collected == all.filter(name => not refused.has(name) and not name.ends_with(".end"))
  for folder in ["spool", "held", "collection"] { expect all_names_in(folder).is_empty() }
}

// The tests above interrupt one run. This tries what src/promise.stet assumes, over many.
test "after one interruption upon another, each message is released once and in order" (
  rounds: [Round; 8],
) with scenarios {
  with_inbox(() => check_promise(rounds, _ => {}))
}

test "whatever happens to one record at a time, each message is released once and in order" (
  rounds: [Round; 6],
  spoilings: [RecordSpoiling; 6],
) with scenarios {
  with_inbox(() => {
    send("a.1.1")
    run()
    var copies = Map.of(record_folders, folder => (folder, List.filled(1, record_in(folder))))
    check_promise(rounds, at => {
      spoilings[at].apply(edit copies)

      // The next round interrupts the repair, unless the other record is the next to go.
      if spoilings.get(at + 1)?.place() != spoilings[at].place() { run() }
    })
  })
}
