// `reject` and `reopen` together, through races, interruptions and spoiled records.
import sim
import tasks
import server/scenarios { run_command, wait, write_file }
import ../main { with_inbox }
import ./helpers/box {
  all_names_in, collect, exchange, expect_to_fail_and_change_nothing, log_of, names_in, replies,
  run, send, status, take_all, taken_back,
}
import ./helpers/faults { Interruption, interrupt }
import ./helpers/inputs { Id, Number, Series, whole_order }
import ./helpers/spoiling { RecordSpoiling }

test "two strays and a wrong end notice are taken back, and two more take-backs are too late"
    with scenarios {
  with_inbox(() => {
    send("tax.1.1 tax.1.2 tax.1.4000000 tax.1.3.end tax.2.1 land.1.1 land.1.2.end txa.1.7")
    expect log_of("run box").contains("refused")
    expect log_of("reject box txa 1.7").contains("rejected")
    send("tax.1.3.end")
    expect log_of("reject box tax 1.100-1.end").contains("released")
    expect_to_fail_and_change_nothing("reopen box tax 1", "too late")
    send("land.1.2 land.2.1")
    expect log_of("reopen box land 1").contains("reopened")

    send("land.1.3")
    write_file("box/memory/land", "junk\n")
    expect log_of("reject box land 1.2-2.1", exit_code: 1).contains("too late")
    expect status().lines() == [
      "released land 1.1-1.2",
      "missing land 1.3-1.end",
      "held land 2.1",
      "released tax 1.1-1.2",
      "unused tax 1.3-1.end",
      "released tax 2.1",
    ]
  })
}

test "a file that a killed run left in the spool is a new arrival after a take-back"
    with scenarios {
  with_inbox(() => {
    (name, command) = each(("a.1.2.xml", "reject box a 1.2"), ("a.1.2.end", "reopen box a 1"))
    send(name)
    _ = simulate(() => run_command("run box"))
    (state, is_left) = (status(), names_in("spool") == [name])
    if state == "" { return }  // It wasn't stored, so there's nothing to take back.
    _ = log_of(command)
    expect status() == if is_left { state } else { "" }
  })
}

test "a take-back that races two runs and the missing message keeps the order" with scenarios {
  with_inbox(() => {
    _ = exchange("a.1.2.end a.2.1")
    command = each("reject box a 2.1", "reopen box a 1")
    codes = simulate(only: [], () => tasks.map_index(3, index => {
      wait(1ms * Sim.below(60))
      if index == 0 { return run_command(command).exit_code }
      if index == 1 { send("a.1.1") }
      run_command("run box").exit_code
    }))

    expect codes[1] == 0 and codes[2] == 0
    expect collect() == if codes[0] == 0 { "a.1.1" } else { "a.1.1 a.2.1" }
    expect names_in("outbox").any(name => name.ends_with(".refusal")) == (codes[0] == 0)
  })
}

// There are four places in each of two series. The fourth stands for the rest of its series, so no
// message has it.
type Slot = Int where 0 <= it < 8
type Move = send(Series, Number) | end(Slot) | reject(Slot, Slot) | reopen(Series)
data Play { move: Move, interruption: Interruption?, spoiling: RecordSpoiling }

fn slot_id(slot: Int) -> Text { "{slot / 4 + 1}.{slot % 4 + 1}" }

// One sender's arrivals and take-backs as README.md describes them, with all that it should have
// been told.
data TakeBackModel {
  held: Set<Int> = Set(),
  released: Set<Int> = Set(),
  ends: Map<Int, Int> = Map(),  // The first unused slot, by series.
  told: List<Text> = [],
  kept: List<Text> = [],
}

fn TakeBackModel.is_unused(self, slot: Int) -> Bool {
  @ends.get(slot / 4 + 1) is some(end) and end <= slot
}

fn TakeBackModel.answer(edit self, name: Str, text: Str, is_accepted: Bool) {
  @told.push(if is_accepted { "{name}.receipt" } else { "{name}.refusal" })
  if not is_accepted { @kept.push(text) }
}

fn TakeBackModel.send(edit self, slot: Int) {
  name = "a.{slot_id(slot)}"
  @answer(name, name, not @is_unused(slot))
  if not @is_unused(slot) and not @released.has(slot) { @held.add(slot) }
}

fn TakeBackModel.end(edit self, slot: Int) {
  series = slot / 4 + 1
  is_accepted = (@ends.get(series) else slot) == slot
    and not @held.union(@released).any(other => slot <= other < series * 4)
  @answer("a.{slot_id(slot)}.end", "", is_accepted)
  if is_accepted { @ends[series] = slot }
}

// These two return what the command should say if it fails.
fn TakeBackModel.reject(edit self, first: Int, last: Int) -> Str? {
  if @released.any(slot => first <= slot <= last) { return "too late" }
  named = @held.keys().filter(slot => first <= slot <= last).sorted()
  if named.is_empty() { return "has no held message" }
  for slot in named {
    @held.swap_remove(slot)
    @answer("a.{slot_id(slot)}", "a.{slot_id(slot)}", false)
  }

  none
}

fn TakeBackModel.reopen(edit self, series: Int) -> Str? {
  end = @ends.get(series) else return "has no end notice"
  if @released.any(slot => slot >= series * 4) { return "too late" }
  @told.push("a.{slot_id(end)}.end.refusal")
  @ends.swap_remove(series)
  none
}

fn TakeBackModel.release(edit self) -> Text {
  var due = List<Text>()
  for slot in 0..8 {
    if @released.has(slot) or @is_unused(slot) { continue }
    if not @held.has(slot) { break }
    @held.swap_remove(slot)
    @released.add(slot)
    due.push("a.{slot_id(slot)}")
  }

  due.join(" ")
}

// Returns whether the command took anything back.
fn try_take_back(command: Str, reason_to_fail: Str?, interruption: Interruption?) -> Bool {
  before = status()
  if reason_to_fail is some(reason) {
    expect_to_fail_and_change_nothing(command, reason)
    return false
  }

  code = if interruption is some(kind) {
    interrupt(command, kind)
  } else {
    run_command(command).exit_code
  }

  is_taken_back = status() != before
  expect if interruption is none { code == 0 and is_taken_back } else { code != 0 or is_taken_back }
  is_taken_back
}

test "taking back matches a simple model, through interruptions and spoiled records" (
  plays: [Play; 10],
) with scenarios {
  with_inbox(() => {
    var model = TakeBackModel {}, copies = Map<Text, List<List<u8>>>()

    // There's something to take back from the start.
    send("a.1.2 a.1.3.end a.2.1")
    for slot in [1, 4] { model.send(slot) }
    model.end(2)
    run()

    for play in plays {
      _ = (replies(), take_all("refused"))
      model = TakeBackModel { ..model, told: [], kept: [] }
      var next = copy model
      match play.move {
        :send(series, number) => {
          send("a.{series}.{number}")
          model.send((series - 1) * 4 + number - 1)
        }
        :end(slot) => {
          send("a.{slot_id(slot)}.end")
          model.end(slot)
        }
        :reject(one, other) => {
          (first, last) = (min(one, other), max(one, other))
          command = "reject box a {slot_id(first)}-{slot_id(last)}"
          if try_take_back(command, next.reject(first, last), play.interruption) { model = next }
        }
        :reopen(series) => {
          if try_take_back("reopen box a {series}", next.reopen(series), play.interruption) {
            model = next
          }
        }
      }

      state = status()
      play.spoiling.apply(edit copies)
      expect status() == state
      run()
      expect collect() == model.release()
      expect names_in("outbox").filter(name => name != "a.request") == model.told
      expect Set.of(take_all("refused")) == Set.of(model.kept)
      expect all_names_in("held").size == model.held.size
    }
  })
}

type Undoing = nothing | reject(Id, Id) | reopen

data Attempt {
  sent: (Id, Id),
  undoing: Undoing,
  interruption: Interruption,
  spoiling: RecordSpoiling,
}

// No run gets to tidy up here, unless the other record is the next to be spoiled.
test "after one interruption upon another, only what was named is taken back, and its sender is told" (
  attempts: [Attempt; 8],
) with scenarios {
  with_inbox(() => {
    all = whole_order.map(id => "a.{id}")
    _ = exchange("a.1.2 a.1.4.end a.2.1")
    var named = Set<Text>(), standing = Set<Text>(), told = Set<Text>()
    var collected = List<Text>(), copies = Map<Text, List<List<u8>>>()
    for at, attempt in attempts {
      send("{all[attempt.sent.0]} {all[attempt.sent.1]}")
      command = match attempt.undoing {
        :nothing => "run box"
        :reject(one, other) => {
          (first, last) = (min(one, other), max(one, other))
          named.extend(all[first..=last].filter(name => not name.ends_with(".end")))
          range = "{whole_order[first]}-{whole_order[last]}".replace(".end", "")
          "reject box a {range}"
        }
        :reopen => {
          named.add("a.1.4.end")
          "reopen box a 1"
        }
      }

      _ = interrupt(command, attempt.interruption)
      attempt.spoiling.apply(edit copies)
      if attempts.get(at + 1)?.spoiling.place() != attempt.spoiling.place() { run() }
      collected.append(take_all("collection"))

      // A receipt is read before its refusal, so a number that has both is sent again.
      for reply in replies() {
        if reply.strip_prefix("received ") is some(name) { standing.add(name) }
        if all.first_where(name => reply == taken_back(name)) is some(name) {
          expect named.has(name)
          standing.swap_remove(name)
          if not name.ends_with(".end") { told.add(name) }
        }
      }
    }

    // The spool is lost, and the sender only resends what has no receipt that stands.
    _ = take_all("spool")
    send(all.filter(name => not standing.has(name)).join(" "))
    run()
    expect collected + take_all("collection") == all.filter(name => not name.ends_with(".end"))
    expect Set.of(take_all("refused")) == told
    for folder in ["spool", "held", "collection"] { expect all_names_in(folder).is_empty() }
  })
}
