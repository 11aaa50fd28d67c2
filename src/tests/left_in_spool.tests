// A file that's left in the spool as its number is released is still judged by its text.
import server/scenarios { power_loss, run_command, write_file }
import ../main { with_inbox }
import ./helpers/box {
  all_names_in, collect, exchange, log_of, names_in, remove, replies, reuse_reason, run, send,
  send_by_rename, status, take_all, waive,
}
import ./helpers/faults { Interruption, WhyLeftInSpool, interrupt, while_left_in_spool }
import ./helpers/inputs { EndingId, Number, endings }
import ./helpers/spoiling { record_in }

// Releases all the messages of sender a that get a fingerprint in any case.
fn release_first_ten() {
  first_ten = List.filled_by(10, n => "a.1.{n + 1}").join(" ")
  expect exchange(first_ten) == first_ten
  _ = replies()
}

test "a different text that's left in the spool as its number is released is refused, and kept"
    with scenarios {
  with_inbox(() => {
    release_first_ten()
    write_file("box/spool/a.1.12", "old")
    run()
    _ = replies()

    send("a.1.11")
    write_file("box/spool/a.1.12", "new")
    why = each(WhyLeftInSpool.all)
    while_left_in_spool(why, "a.1.12", () => {
      run(exit_code: if why is :being_written { 0 } else { 1 })
    })

    expect collect() == "a.1.11 old" and names_in("spool") == ["a.1.12"]
    run()
    expect take_all("refused") == ["new"]
    expect replies() == ["received a.1.11", "refused a.1.12: {reuse_reason}"]
    expect status() == "released a 1.1-1.12\nreused a 1\n"
  })
}

test "a message that's released before its receipt gets that later, even in a reused series"
    with scenarios {
  with_inbox(() => {
    release_first_ten()
    write_file("box/spool/a.1.1", "new")
    run()
    _ = (replies(), take_all("refused"))

    send("a.1.11")
    while_left_in_spool(:no_reply, "a.1.11", () => run(exit_code: 1))
    expect collect() == "a.1.11"
    run()
    expect replies() == ["received a.1.11"] and names_in("refused").is_empty()
  })
}

// A run that's cut short can leave a number both released and held, so the texts may come after it.
test "whatever fails, a file that's found while its number is held is judged by its text"
    with scenarios {
  with_inbox(() => {
    release_first_ten()
    (is_reused, comes_late) = (each(false, true), each(false, true))
    if is_reused { write_file("box/spool/a.1.1", "new") }
    _ = exchange("a.1.12")
    _ = (replies(), take_all("refused"))

    send("a.1.11")
    if not comes_late { write_file("box/spool/a.1.12", "other") }
    _ = simulate(() => run_command("run box"))
    power_loss()
    if comes_late {
      if not names_in("held").has("a.000001.000000000012") { return }
      write_file("box/spool/a.1.12", "other")
    }

    run()
    expect collect() == "a.1.11 a.1.12"
    expect names_in("outbox") == ["a.1.11.receipt", "a.1.12.refusal"]
    expect take_all("refused") is ["other"] | ["other", "other"]
  })
}

test "a file that's left in the spool costs the record just one fingerprint" with scenarios {
  with_inbox(() => {
    send(List.filled_by(40, n => "a.1.{n + 1}").join(" "))
    while_left_in_spool(:no_reply, "a.1.40", () => run(exit_code: 1))
    expect take_all("collection").size == 40 and record_in("memory").size < 300
  })
}

test "a refusal and a receipt that a folder blocks are written once it's gone" with scenarios {
  with_inbox(() => {
    for n in 1..=10 {
      write_file("box/spool/tax.1.{n}", "return {n}\n")
      write_file("box/spool/land.1.{n}", "plot {n}\n")
    }

    write_file("box/spool/tax.1.12", "old\n")
    expect log_of("run box").contains("released")
    _ = replies()  // So any receipt for tax.1.12 below would be for the new text.

    write_file("box/spool/tax.1.11", "return 11\n")
    write_file("box/spool/tax.1.12", "new\n")
    write_file("box/spool/land.1.1", "another plot\n")
    write_file("box/spool/land.1.11", "plot 11\n")
    blocked = ["outbox/tax.1.12.refusal", "outbox/land.1.11.receipt"]
    for reply in blocked { write_file("box/{reply}/block", "") }
    expect log_of("run box", exit_code: 1).contains("released")
    state = "released land 1.1-1.11\nreused land 1\nreleased tax 1.1-1.12\n"
    expect status() == state

    expect log_of("run box", exit_code: 1).contains("refusal")
    for record in ["memory/land", "mirror/tax"] { write_file("box/{record}", "junk\n") }
    expect log_of("run box", exit_code: 1).contains("receipt")
    expect status() == state + "reused tax 1\n"
    expect names_in("spool") == ["land.1.11", "tax.1.12"]

    for reply in blocked { remove(reply) }
    run()
    expect names_in("outbox")
      == ["land.1.1.refusal", "land.1.11.receipt", "tax.1.11.receipt", "tax.1.12.refusal"]
    expect take_all("refused") == ["another plot\n", "new\n"]
  })
}

// Each of these numbers is past the tenth, and can come with either of two texts.
data LateFile { past_tenth: Number, is_second_text: Bool, ending: EndingId }
type PassEnding = normal | file_left(WhyLeftInSpool) | interrupted(Interruption)
data LatePass { sent: [LateFile; 2], ending: PassEnding, loses_power: Bool }

fn LateFile.id(self) -> Text { "a.1.{10 + @past_tenth}" }
fn LateFile.name(self) -> Text { "{@id()}{endings[@ending]}" }
fn LateFile.text(self) -> Text { "{@id()}{if @is_second_text { "!" } else { "" }}" }

// This leaves out a file that would replace another, or that comes once its number has left held/.
fn LateFile.is_in_time(self, collected: [Text]) -> Bool {
  not names_in("spool").has(@name())
    and (not collected.any(text => text.starts_with(@id()))
      or names_in("held").any(name => name.starts_with("a.000001.0000000000{10 + @past_tenth}")))
}

test "a text that comes while its number is awaited or held is delivered or kept, and never both" (
  is_reused: Bool,
  passes: [LatePass; 5],
) with scenarios {
  with_inbox(() => {
    release_first_ten()
    if is_reused { write_file("box/spool/a.1.1", "new") }
    run()
    _ = take_all("refused")

    var sent = Set<Text>(), collected = List<Text>()
    for pass in passes {
      for file in pass.sent {
        if not file.is_in_time(collected) { continue }
        send_by_rename(file.name(), file.text())
        sent.add(file.text())
      }

      name = pass.sent[0].name()
      match pass.ending {
        :file_left(why) if names_in("spool").has(name) => {
          while_left_in_spool(why, name, () => { _ = run_command("run box") })
        }
        :interrupted(interruption) => _ = interrupt("run box", interruption)
        :normal | :file_left(_) => run()
      }

      if pass.loses_power { power_loss() }
      collected.append(take_all("collection"))
    }

    // What's still held is let through, by a waiver of each number that never came.
    send("a.1.14.end")
    run()
    for id in ["1.11", "1.12", "1.13"] {
      if not sent.any(text => text.starts_with("a.{id}")) { expect waive("a {id}") == 0 }
    }

    delivered = Set.of(collected + take_all("collection"))
    expect Set.of(take_all("refused")) == sent.difference(delivered)
    for folder in ["spool", "held"] { expect all_names_in(folder).is_empty() }
  })
}
