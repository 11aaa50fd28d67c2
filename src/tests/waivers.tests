// An operator can stop waiting for what's missing, and for nothing else.
import sim
import tasks
import server/scenarios { power_loss, read_file, run_command, wait }
import ../main { with_inbox }
import ./helpers/box { collect, exchange, log_of, names_in, replies, run, send, take_all, waive }
import ./helpers/faults { WhyNotStored, while_denied, while_two_are_stuck }
import ./helpers/inputs { Number, Series, whole_order }

test "a waiver releases what waited for it, and no more" with scenarios {
  with_inbox(() => {
    expect exchange("a.1.2 a.1.5 a.1.7 b.1.2") == ""
    expect waive("a 1.3-1.4") == 0 and collect() == ""
    expect waive("a 1.1") == 0 and collect() == "a.1.2 a.1.5"
    expect read_file("box/outbox/a.request") == "missing a 1.6\n"
  })
}

test "only what's missing can be waived" with scenarios {
  with_inbox(() => {
    expect exchange("a.1.1 a.1.4") == "a.1.1"
    what = each("a 1.1-1.3", "a 1.2-1.4", "a 1.5", "b 1.1")
    expect log_of("waive box {what}", exit_code: 1).contains("isn't missing all of")
    expect exchange("a.1.2 a.1.3 a.1.5 b.1.1") == "a.1.2 a.1.3 a.1.4 a.1.5 b.1.1"
  })
}

test "a message that's already in the spool isn't waived" with scenarios {
  with_inbox(() => {
    _ = exchange("a.1.2")
    send("a.1.1")
    expect waive("a 1.1") == 1 and collect() == "a.1.1 a.1.2"
  })
}

test "a message that's stuck in the spool isn't waived" with scenarios {
  with_inbox(() => {
    _ = exchange("a.1.4")
    while_two_are_stuck(each(WhyNotStored.all), () => {
      expect log_of("waive box a 1.3", exit_code: 1).contains(`"a.1.3" is still in the spool`)
    })

    send("a.1.1")
    run()
    expect names_in("refused").is_empty() and take_all("collection").size == 4
  })
}

test "a message that comes after its waiver is refused, and kept" with scenarios {
  with_inbox(() => {
    _ = exchange("a.1.2")
    expect waive("a 1.1") == 0
    _ = replies()
    expect exchange("a.1.1") == "a.1.2"
    expect replies() == ["refused a.1.1: it came after its number had been waived"]
    expect take_all("refused") == ["a.1.1"]
  })
}

test "a waiver whose release fails says so, and the next run finishes it" with scenarios {
  with_inbox(() => {
    _ = exchange("a.1.2")
    while_denied(["box/collection/a.000001.000000000002"], () => { expect waive("a 1.1") == 1 })
    expect collect() == ""
    expect exchange("") == "a.1.2"
  })
}

test "whatever fails, a waiver can be given again, and then it lasts" with scenarios {
  with_inbox(() => {
    _ = exchange("a.1.2")
    _ = simulate(() => waive("a 1.1"))
    early = take_all("collection")
    expect waive("a 1.1") == 0
    power_loss()
    send("a.1.1 a.1.2")
    run()
    expect early + take_all("collection") == ["a.1.2"]
  })
}

test "whatever fails during a waiver, a message that has a receipt isn't lost" with scenarios {
  with_inbox(() => {
    _ = exchange("a.1.2")
    send("b.1.2")
    _ = simulate(() => waive("a 1.1"))
    has_receipt = replies().has("received b.1.2")
    power_loss()
    _ = take_all("spool")
    expect exchange(if has_receipt { "b.1.1" } else { "b.1.1 b.1.2" }).ends_with("b.1.1 b.1.2")
  })
}

test "a waiver that races two runs and the late message keeps the order" with scenarios {
  with_inbox(() => {
    _ = exchange("a.1.2")
    codes = simulate(only: [], () => tasks.map_index(3, index => {
      if index == 0 { return waive("a 1.1") }
      if index == 1 {
        wait(1ms * Sim.below(60))
        send("a.1.1")
      }

      run_command("run box").exit_code
    }))

    expect codes[1] == 0 and codes[2] == 0
    expect collect() == if codes[0] == 0 { "a.1.2" } else { "a.1.1 a.1.2" }
  })
}

type Action = send(Series, Number) | end_first_series | waive(Series, Number)
type Actions = List<Action> where it.size <= 14

// One sender's arrivals and waivers as README.md describes them, with no ranges. It sends three
// messages in each series.
data WaiverModel { stored: List<Text> = [], waived: List<Text> = [], released: List<Text> = [] }

fn WaiverModel.deliver(edit self, id: Str) -> Bool {
  if @waived.has(id) { return false }
  @stored.push(id)
  true
}

fn WaiverModel.waive(edit self, id: Str) -> Bool {
  at = whole_order.find(id) else panic("every action names a message in the order")
  if @stored.has(id) or not whole_order[at..].any(later => @stored.has(later)) { return false }
  @waived.push(id)
  true
}

fn WaiverModel.release(edit self) -> Text {
  var due = List<Text>()
  for id in whole_order {
    if not @stored.has(id) and not @waived.has(id) { break }
    if @stored.has(id) and not @released.has(id) and not id.ends_with(".end") {
      @released.push(id)
      due.push("a.{id}")
    }
  }

  due.join(" ")
}

test "waiving matches a simple model, while another sender is stuck" (actions: Actions)
    with scenarios {
  with_inbox(() => {
    var model = WaiverModel {}
    send("stuck.1.2")
    for action in actions {
      match action {
        :send(series, number) => {
          id = "{series}.{number}"
          send("a.{id}")
          run()
          expect replies().has("received a.{id}") == model.deliver(id)
        }
        :end_first_series => {
          send("a.1.4.end")
          run()
          expect replies().has("received a.1.4.end") == model.deliver("1.4.end")
        }
        :waive(series, number) => {
          id = "{series}.{number}"
          expect (waive("a {id}") == 0) == model.waive(id)
        }
      }

      expect collect() == model.release()
    }
  })
}
