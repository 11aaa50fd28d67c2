// These tests, and those in src/tests/, run the real main on a simulated machine.
import sim
import tasks
import server/scenarios { power_loss, run_command, wait, write_file }
import ./tests/helpers/box {
  all_names_in, collect, exchange, expect_to_fail_and_change_nothing, log_of, names_in, remove,
  replies, run, send, status, take_all, taken_back, waive,
}
import ./tests/helpers/faults { Interruption, interrupt, run_with_disk_error, while_denied }
import ./tests/helpers/inputs { Id, Number, Series, whole_order }
import ./tests/helpers/spoiling {
  RecordSpoiling, lose_half_saved_release, other_than, record_folders, record_in, spoil,
}

pub fn with_inbox(scene: fn()) {
  scenarios.run(main, autostart: false, () => {
    expect run_command("init box").exit_code == 0
    scene()
  })
}

test "a wrong command line exits with 2" with scenarios {
  with_inbox(() => {
    expect run_command(
      each("", "run", "fly box", "waive box A 1.1", "waive box a 1.2-1.1")
    ).exit_code == 2
  })
}

test "status lists each sender's ranges in order" with scenarios {
  with_inbox(() => {
    _ = exchange("a.1.1 a.1.2 a.1.4 a.1.5.end a.2.3 a.2.4 b.1.1")
    expect waive("a 1.3") == 0
    expect run_command("status box").stdout.lines() == [
      "released a 1.1-1.2",
      "waived a 1.3",
      "released a 1.4",
      "unused a 1.5-1.end",
      "missing a 2.1-2.2",
      "held a 2.3-2.4",
      "released b 1.1",
    ]

    for folder in record_folders { write_file("box/{folder}/a", "") }
    result = run_command("status box")
    expect result.exit_code == 1 and result.stdout == "released b 1.1\n"
  })
}

test "reject takes back what's held in its range, and nothing else" with scenarios {
  with_inbox(() => {
    _ = exchange("a.1.2 a.1.4 a.1.6 a.1.7.end a.2.1 b.1.4")
    expect waive("a 1.5") == 0
    write_file("box/refused/a.1.4", "earlier")
    expect log_of("reject box a 1.3-1.end").lines() == ["rejected a.1.4", "rejected a.1.6"]
    expect names_in("refused") == ["a.1.4", "a.1.4~2", "a.1.6"]
    expect take_all("refused") == ["earlier", "a.1.4", "a.1.6"]
    expect replies() == [
      "received a.1.2",
      taken_back("a.1.4"),
      taken_back("a.1.6"),
      "received a.1.7.end",
      "received a.2.1",
      "missing a 1.1\nmissing a 1.3-1.4\nmissing a 1.6",
      "received b.1.4",
      "missing b 1.1-1.3",
    ]

    expect exchange("a.1.1 a.1.3 a.1.4 a.1.6") == "a.1.1 a.1.2 a.1.3 a.1.4 a.1.6 a.2.1"
  })
}

test "whatever comes under a rejected number is new, even if it was waiting" with scenarios {
  with_inbox(() => {
    _ = exchange("a.1.2")
    text = each("a.1.2", "other")
    send("a.1.1")
    write_file("box/spool/a.1.2", text)
    _ = log_of("reject box a 1.2")
    expect collect() == "a.1.1 {text}" and take_all("refused") == ["a.1.2"]
    expect replies() == ["received a.1.1", "received a.1.2", taken_back("a.1.2")]
  })
}

test "a sender with nothing left is gone, and so is its request" with scenarios {
  with_inbox(() => {
    _ = exchange("a.1.7")
    if each(false, true) { remove(each(record_folders)) }
    _ = log_of("reject box a 1.7")
    expect status() == "" and replies() == [taken_back("a.1.7")]
    expect all_names_in("held").is_empty()
  })
}

test "a reject that's too late or finds nothing held changes nothing" with scenarios {
  with_inbox(() => {
    _ = exchange("a.1.1 a.1.3")
    send("a.1.2 a.1.4 b.1.2 notes.txt")
    expect_to_fail_and_change_nothing("reject box a {each("1.1", "1.1-1.3")}", "too late")
    for what in ["a 1.2", "a 1.4-2.end", "b 1.2"] {
      expect_to_fail_and_change_nothing("reject box {what}", "has no held message")
    }
  })
}

test "a malformed sender or range exits with 2" with scenarios {
  with_inbox(() => {
    what = each("a", "A 1.1", "a 1", "a 1.0", "a 1.2-1.1", "a 1.2.end")
    expect run_command("reject box {what}").exit_code == 2
  })
}

test "whatever fails, a reject has taken back all or nothing, as status shows" with scenarios {
  with_inbox(() => {
    _ = exchange("a.1.2 a.1.4")
    (before, unsent) = (status(), all_names_in("outbox"))
    code = simulate(() => run_command("reject box a 1.1-1.end").exit_code)
    if each(false, true) { power_loss() }
    state = status()
    remove(each(record_folders))
    run()
    power_loss()
    expect status() == state
    if state == before {
      expect code != 0 and all_names_in("outbox") == unsent and all_names_in("refused").is_empty()
      expect exchange("a.1.1 a.1.3") == "a.1.1 a.1.2 a.1.3 a.1.4"
    } else {
      expect state == "" and all_names_in("held").is_empty()
      expect replies() == [taken_back("a.1.2"), taken_back("a.1.4")]
      expect Set.of(take_all("refused")) == Set.of(["a.1.2", "a.1.4"])
      expect exchange("a.1.1 a.1.3") == "a.1.1"
    }
  })
}

test "wherever a run was cut short, a message is either rejected or released" with scenarios {
  with_inbox(() => {
    _ = exchange("a.1.2")
    send("a.1.1")
    _ = simulate(() => run_command("run box"))
    is_committed = status().contains("released")
    result = run_command("reject box a 1.2")
    expect result.exit_code == if is_committed { 1 } else { 0 }
    expect result.stderr.contains("too late") == is_committed
    run()
    expect collect() == if is_committed { "a.1.1 a.1.2" } else { "a.1.1" }
    expect all_names_in("collection").is_empty()

    write_file("box/spool/a.1.2", "other")
    expect exchange("") == if is_committed { "" } else { "other" }
  })
}

test "reopen takes back one series' end, and later series wait again" with scenarios {
  with_inbox(() => {
    _ = exchange("a.1.1 a.1.3.end a.2.1.end a.3.1 b.1.1.end")
    expect log_of("reopen box a 01") == "reopened a.1.3.end\n"
    expect replies() == [
      "received a.1.1",
      taken_back("a.1.3.end"),
      "received a.2.1.end",
      "received a.3.1",
      "missing a 1.2-1.end",
      "received b.1.1.end",
    ]

    expect exchange("a.1.2 a.1.3") == "a.1.2 a.1.3"
    expect exchange("a.1.3.end") == "" and exchange("a.1.4.end") == "a.3.1"
    expect names_in("refused") == ["a.1.3.end"]
  })
}

test "reopen finds an end that touches its neighbors', even in the last series" with scenarios {
  with_inbox(() => {
    _ = exchange("a.999997.2.end a.999998.1.end a.999999.1.end")
    expect log_of("reopen box a 999998") == "reopened a.999998.1.end\n"
    expect log_of("reopen box a 999999") == "reopened a.999999.1.end\n"
    expect status() == "missing a 1.1-999997.1\nunused a 999997.2-999997.end\n"
    _ = log_of("reopen box a 999997")
    expect status() == "" and not names_in("outbox").has("a.request")
  })
}

test "reopen takes back no release, waiver, fingerprint or reused series" with scenarios {
  with_inbox(() => {
    _ = exchange("a.1.1 a.2.2")
    expect waive("a 1.3-1.end") == 0
    write_file("box/spool/a.1.1", "new")
    _ = exchange("a.1.4.end")
    _ = log_of("reopen box a 1")
    expect status().lines() == [
      "released a 1.1",
      "missing a 1.2",
      "waived a 1.3-1.end",
      "missing a 2.1",
      "held a 2.2",
      "reused a 1",
    ]

    _ = replies()
    expect exchange("a.1.1") == "" and replies().has("received a.1.1")
  })
}

test "a reopen that's too late or finds no end changes nothing" with scenarios {
  with_inbox(() => {
    _ = exchange("a.1.2.end a.1.1 a.2.1.end a.3.1 b.2.1")
    expect waive("b 1.1-1.end") == 0
    send("a.3.2.end c.1.1.end")
    for series in [1, 2] {
      expect_to_fail_and_change_nothing("reopen box a {series}", "too late")
    }

    for what in ["a 3", "b 1", "c 1"] {
      expect_to_fail_and_change_nothing("reopen box {what}", "has no end notice")
    }
  })
}

test "a malformed series exits with 2" with scenarios {
  with_inbox(() => {
    what = each("a", "A 1", "a 0", "a -1", "a +1", "a 1.2", "a 1000000", "a x")
    expect run_command("reopen box {what}").exit_code == 2
  })
}

test "no spoiled record brings back an end, or loses the next, however often it's reopened"
    with scenarios {
  with_inbox(() => {
    _ = exchange("a.1.1")
    folder = each(record_folders)
    var versions = List.filled(1, record_in(folder))
    for step in ["a.1.2.end", "reopen", "a.1.2.end", "reopen", "a.1.5.end", "reopen", "a.1.3.end"] {
      _ = if step == "reopen" { log_of("reopen box a 1") } else { exchange(step) }
      state = status()
      expect state.contains("unused") == (step != "reopen")
      for older in versions {
        spoil(folder, :rolled_back, older)
        expect status() == state and log_of("run box").contains("repaired")
      }

      spoil(other_than(folder), :garbled, [])
      expect status() == state
      versions.push(record_in(folder))
    }
  })
}

test "whatever fails, an end either stands or is taken back, as status shows" with scenarios {
  with_inbox(() => {
    _ = exchange("a.1.2.end a.2.1")
    (before, unsent) = (status(), all_names_in("outbox"))
    folder = each(record_folders)
    older = record_in(folder)
    code = simulate(() => run_command("reopen box a 1").exit_code)
    if each(false, true) { power_loss() }
    state = status()
    spoil(folder, :rolled_back, older)
    run()
    power_loss()
    expect status() == state
    if state == before {
      expect code != 0 and all_names_in("outbox") == unsent
      expect exchange("a.1.1 a.1.2") == "a.1.1 a.2.1"
    } else {
      expect replies() == [taken_back("a.1.2.end"), "received a.2.1", "missing a 1.1-1.end"]
      expect exchange("a.1.1 a.1.2") == "a.1.1 a.1.2"
    }
  })
}

test "wherever a run was cut short, a series is only reopened ahead of no release" with scenarios {
  with_inbox(() => {
    _ = exchange("a.1.2.end a.2.1")
    send("a.1.1")
    _ = simulate(() => run_command("run box"))
    is_committed = status().contains("released")
    expect run_command("reopen box a 1").exit_code == if is_committed { 1 } else { 0 }
    expect exchange("a.1.2 a.1.3.end")
      == if is_committed { "a.1.1 a.2.1" } else { "a.1.1 a.1.2 a.2.1" }
  })
}

test "two strays and a wrong end notice are taken back, and two more take-backs are too late"
    with scenarios {
  with_inbox(() => {
    send("tax.1.1 tax.1.2 tax.1.4000000 tax.1.3.end tax.2.1 land.1.1 land.1.2.end txa.1.7")
    expect log_of("run box").contains("refused")
    expect log_of("reject box txa 1.7").contains("rejected")
    send("tax.1.3.end")
    expect log_of("reject box tax 1.100-1.end").contains("released")
    expect_to_fail_and_change_nothing("reopen box tax 1", "too late")
    send("land.1.2 land.2.1")
    expect log_of("reopen box land 1").contains("reopened")

    send("land.1.3")
    write_file("box/memory/land", "junk\n")
    expect log_of("reject box land 1.2-2.1", exit_code: 1).contains("too late")
    expect status().lines() == [
      "released land 1.1-1.2",
      "missing land 1.3-1.end",
      "held land 2.1",
      "released tax 1.1-1.2",
      "unused tax 1.3-1.end",
      "released tax 2.1",
    ]
  })
}

test "whatever fails, a restored copy doesn't pass a rejected message off as released"
    with scenarios {
  with_inbox(() => {
    expect exchange("a.1.1") == "a.1.1"
    ahead = lose_half_saved_release("a.1.2 a.1.3.end a.2.1", "a.000001.000000000002")
    code = simulate(() => run_command("reject box a 1.2-2.1").exit_code)
    write_file("box/memory/a", ahead)
    state = status()
    run()
    if state.contains("released a 2.1") {
      expect code != 0 and collect() == "a.1.2 a.2.1" and names_in("refused").is_empty()
      expect not names_in("outbox").any(name => name.ends_with(".refusal"))
    } else {
      expect replies().has(taken_back("a.1.2"))
      expect exchange("a.1.2 a.1.3.end a.2.1") == "a.1.2 a.2.1"
    }
  })
}

test "whatever fails, a restored copy doesn't put a release past a reopened series" with scenarios {
  with_inbox(() => {
    _ = exchange("a.1.2.end a.2.1")
    ahead = lose_half_saved_release("a.1.1", "a.000001.000000000001")
    code = simulate(() => run_command("reopen box a 1").exit_code)
    write_file("box/memory/a", ahead)
    is_too_late = status().contains("released a 2.1")
    expect exchange("a.1.2 a.1.3.end")
      == if is_too_late { "a.1.1 a.2.1" } else { "a.1.1 a.1.2 a.2.1" }
    expect replies().has(taken_back("a.1.2.end")) == not is_too_late
    expect code != 0 or not is_too_late
  })
}

// There are four places in each of two series. The fourth stands for the rest of its series, so no
// message has it.
type Slot = Int where 0 <= it < 8
type Move = send(Series, Number) | end(Slot) | reject(Slot, Slot) | reopen(Series)
data Play { move: Move, interruption: Interruption?, spoiling: RecordSpoiling }

fn slot_id(slot: Int) -> Text { "{slot / 4 + 1}.{slot % 4 + 1}" }

// One sender's arrivals and take-backs as README.md describes them, with all that it should have
// been told.
data TakeBackModel {
  held: Set<Int> = Set(),
  released: Set<Int> = Set(),
  ends: Map<Int, Int> = Map(),  // The first unused slot, by series.
  told: List<Text> = [],
  kept: List<Text> = [],
}

fn TakeBackModel.is_unused(self, slot: Int) -> Bool {
  @ends.get(slot / 4 + 1) is some(end) and end <= slot
}

fn TakeBackModel.answer(edit self, name: Str, text: Str, is_accepted: Bool) {
  @told.push(if is_accepted { "{name}.receipt" } else { "{name}.refusal" })
  if not is_accepted { @kept.push(text) }
}

fn TakeBackModel.send(edit self, slot: Int) {
  name = "a.{slot_id(slot)}"
  @answer(name, name, not @is_unused(slot))
  if not @is_unused(slot) and not @released.has(slot) { @held.add(slot) }
}

fn TakeBackModel.end(edit self, slot: Int) {
  series = slot / 4 + 1
  is_accepted = (@ends.get(series) else slot) == slot
    and not @held.union(@released).any(other => slot <= other < series * 4)
  @answer("a.{slot_id(slot)}.end", "", is_accepted)
  if is_accepted { @ends[series] = slot }
}

// These two return what the command should say if it fails.
fn TakeBackModel.reject(edit self, first: Int, last: Int) -> Str? {
  if @released.any(slot => first <= slot <= last) { return "too late" }
  named = @held.keys().filter(slot => first <= slot <= last).sorted()
  if named.is_empty() { return "has no held message" }
  for slot in named {
    @held.swap_remove(slot)
    @answer("a.{slot_id(slot)}", "a.{slot_id(slot)}", false)
  }

  none
}

fn TakeBackModel.reopen(edit self, series: Int) -> Str? {
  end = @ends.get(series) else return "has no end notice"
  if @released.any(slot => slot >= series * 4) { return "too late" }
  @told.push("a.{slot_id(end)}.end.refusal")
  @ends.swap_remove(series)
  none
}

fn TakeBackModel.release(edit self) -> Text {
  var due = List<Text>()
  for slot in 0..8 {
    if @released.has(slot) or @is_unused(slot) { continue }
    if not @held.has(slot) { break }
    @held.swap_remove(slot)
    @released.add(slot)
    due.push("a.{slot_id(slot)}")
  }

  due.join(" ")
}

// Returns whether the command took anything back.
fn try_take_back(command: Str, reason_to_fail: Str?, interruption: Interruption?) -> Bool {
  before = status()
  if reason_to_fail is some(reason) {
    expect_to_fail_and_change_nothing(command, reason)
    return false
  }

  code = if interruption is some(kind) {
    interrupt(command, kind)
  } else {
    run_command(command).exit_code
  }

  is_taken_back = status() != before
  expect if interruption is none { code == 0 and is_taken_back } else { code != 0 or is_taken_back }
  is_taken_back
}

test "taking back matches a simple model, through interruptions and spoiled records" (
  plays: [Play; 10],
) with scenarios {
  with_inbox(() => {
    var model = TakeBackModel {}, copies = Map<Text, List<List<u8>>>()

    // There's something to take back from the start.
    send("a.1.2 a.1.3.end a.2.1")
    for slot in [1, 4] { model.send(slot) }
    model.end(2)
    run()

    for play in plays {
      _ = (replies(), take_all("refused"))
      model = TakeBackModel { ..model, told: [], kept: [] }
      var next = copy model
      match play.move {
        :send(series, number) => {
          send("a.{series}.{number}")
          model.send((series - 1) * 4 + number - 1)
        }
        :end(slot) => {
          send("a.{slot_id(slot)}.end")
          model.end(slot)
        }
        :reject(one, other) => {
          (first, last) = (min(one, other), max(one, other))
          command = "reject box a {slot_id(first)}-{slot_id(last)}"
          if try_take_back(command, next.reject(first, last), play.interruption) { model = next }
        }
        :reopen(series) => {
          if try_take_back("reopen box a {series}", next.reopen(series), play.interruption) {
            model = next
          }
        }
      }

      state = status()
      play.spoiling.apply(edit copies)
      expect status() == state
      run()
      expect collect() == model.release()
      expect names_in("outbox").filter(name => name != "a.request") == model.told
      expect Set.of(take_all("refused")) == Set.of(model.kept)
      expect all_names_in("held").size == model.held.size
    }
  })
}

type Undoing = nothing | reject(Id, Id) | reopen

data Attempt {
  sent: (Id, Id),
  undoing: Undoing,
  interruption: Interruption,
  spoiling: RecordSpoiling,
}

// No run gets to tidy up here, unless the other record is the next to be spoiled.
test "after one interruption upon another, only what was named is taken back, and its sender is told" (
  attempts: [Attempt; 8],
) with scenarios {
  with_inbox(() => {
    all = whole_order.map(id => "a.{id}")
    _ = exchange("a.1.2 a.1.4.end a.2.1")
    var named = Set<Text>(), standing = Set<Text>(), told = Set<Text>()
    var collected = List<Text>(), copies = Map<Text, List<List<u8>>>()
    for at, attempt in attempts {
      send("{all[attempt.sent.0]} {all[attempt.sent.1]}")
      command = match attempt.undoing {
        :nothing => "run box"
        :reject(one, other) => {
          (first, last) = (min(one, other), max(one, other))
          named.extend(all[first..=last].filter(name => not name.ends_with(".end")))
          range = "{whole_order[first]}-{whole_order[last]}".replace(".end", "")
          "reject box a {range}"
        }
        :reopen => {
          named.add("a.1.4.end")
          "reopen box a 1"
        }
      }

      _ = interrupt(command, attempt.interruption)
      attempt.spoiling.apply(edit copies)
      if attempts.get(at + 1)?.spoiling.place() != attempt.spoiling.place() { run() }
      collected.append(take_all("collection"))

      // A receipt is read before its refusal, so a number that has both is sent again.
      for reply in replies() {
        if reply.strip_prefix("received ") is some(name) { standing.add(name) }
        if all.first_where(name => reply == taken_back(name)) is some(name) {
          expect named.has(name)
          standing.swap_remove(name)
          if not name.ends_with(".end") { told.add(name) }
        }
      }
    }

    // The spool is lost, and the sender only resends what has no receipt that stands.
    _ = take_all("spool")
    send(all.filter(name => not standing.has(name)).join(" "))
    run()
    expect collected + take_all("collection") == all.filter(name => not name.ends_with(".end"))
    expect Set.of(take_all("refused")) == told
    for folder in ["spool", "held", "collection"] { expect all_names_in(folder).is_empty() }
  })
}

test "a take-back that races two runs and the missing message keeps the order" with scenarios {
  with_inbox(() => {
    _ = exchange("a.1.2.end a.2.1")
    command = each("reject box a 2.1", "reopen box a 1")
    codes = simulate(only: [], () => tasks.map_index(3, index => {
      wait(1ms * Sim.below(60))
      if index == 0 { return run_command(command).exit_code }
      if index == 1 { send("a.1.1") }
      run_command("run box").exit_code
    }))

    expect codes[1] == 0 and codes[2] == 0
    expect collect() == if codes[0] == 0 { "a.1.1" } else { "a.1.1 a.2.1" }
    expect names_in("outbox").any(name => name.ends_with(".refusal")) == (codes[0] == 0)
  })
}

test "a take-back that can't be finished holds back only its own sender" with scenarios {
  with_inbox(() => {
    _ = exchange("a.1.2")
    send("a.1.1 b.1.1")
    while_denied(["box/refused/a.1.2"], () => {
      _ = log_of("reject box a 1.2", exit_code: 1)
      expect collect() == "b.1.1" and status() == "released b 1.1\n"
    })

    expect exchange("") == "a.1.1" and take_all("refused") == ["a.1.2"]
  })
}

test "a reject that fails to save its order takes nothing back" with scenarios {
  with_inbox(() => {
    _ = exchange("a.1.2")
    result = run_with_disk_error("reject box a 1.2", operation: each(1..=150))
    if result.stderr.contains("a.reject.1.2") and not result.stderr.contains("has to wait") {
      expect result.exit_code == 1 and status().contains("held a 1.2")
    }
  })
}

test "a file that a killed run left in the spool is a new arrival after a take-back"
    with scenarios {
  with_inbox(() => {
    (name, command) = each(("a.1.2.xml", "reject box a 1.2"), ("a.1.2.end", "reopen box a 1"))
    send(name)
    _ = simulate(() => run_command("run box"))
    (state, is_left) = (status(), names_in("spool") == [name])
    if state == "" { return }  // It wasn't stored, so there's nothing to take back.
    _ = log_of(command)
    expect status() == if is_left { state } else { "" }
  })
}
