// A message keeps its file type, which makes no other difference.
import server/scenarios { power_loss, read_file, run_command, write_file }
import ../main { with_inbox }
import ./helpers/box {
  all_names_in, exchange, log_of, names_in, replies, run, send, status, take_named, taken_back,
}
import ./helpers/faults { Interruption, interrupt }
import ./helpers/inputs { EndingId, Number, endings, three_messages }
import ./helpers/spoiling { lose_half_saved_release }

test "mixed types are released in order, past four wrong names and a rejected PDF" with scenarios {
  with_inbox(() => {
    send("tax.1.1.xml tax.1.2 tax.1.4.pdf land.1.1.asice land.1.2.json")
    expect log_of("run box").contains("released")
    waiting = "released land 1.1-1.2\nreleased tax 1.1-1.2\nmissing tax 1.3\nheld tax 1.4\n"
    expect status() == waiting

    send("tax.1.3.tmp tax.1.3.XML tax.1.3.xml.pdf")
    write_file("box/spool/tax.1.3.end.xml", "")
    expect log_of("run box").contains("refused")
    expect status() == waiting

    send("tax.1.3.xml")
    expect log_of("reject box tax 1.4").contains("rejected")
    send("tax.1.4.end tax.2.1.pdf")
    expect log_of("run box").contains("released")
    expect status().lines() == [
      "released land 1.1-1.2",
      "released tax 1.1-1.3",
      "unused tax 1.4-1.end",
      "released tax 2.1",
    ]

    expect take_named("collection") == [
      "land.000001.000000000001.asice=land.1.1.asice",
      "land.000001.000000000002.json=land.1.2.json",
      "tax.000001.000000000001.xml=tax.1.1.xml",
      "tax.000001.000000000002=tax.1.2",
      "tax.000001.000000000003.xml=tax.1.3.xml",
      "tax.000002.000000000001.pdf=tax.2.1.pdf",
    ]

    expect names_in("refused")
      == ["tax.1.3.XML", "tax.1.3.end.xml", "tax.1.3.tmp", "tax.1.3.xml.pdf", "tax.1.4.pdf"]
  })
}

test "replies leave out the type, and a file that's refused or rejected keeps it" with scenarios {
  with_inbox(() => {
    _ = exchange("a.1.2.pdf")
    expect take_named("outbox") == ["a.1.2.receipt=received a.1.2\n", "a.request=missing a 1.1\n"]
    write_file("box/spool/a.1.2.pdf", "other")
    run()
    expect names_in("outbox") == ["a.1.2.refusal", "a.request"]
    expect replies()[0] == "refused a.1.2: a different message with this number is already stored"

    _ = exchange("a.1.2.pdf")
    expect log_of("reject box a 1.2") == "rejected a.1.2\n"
    expect take_named("outbox") == ["a.1.2.refusal={taken_back("a.1.2")}\n"]
    expect take_named("refused") == ["a.1.2.pdf=other", "a.1.2.pdf~2=a.1.2.pdf"]
  })
}

test "only its text tells a repeat, and the type that was stored first stands" with scenarios {
  with_inbox(() => {
    (first, second) = (each(endings), each(endings))
    (is_released, is_repeat) = (each(false, true), each(false, true))
    write_file("box/spool/a.1.2{first}", "text")
    if is_released { send("a.1.1") }
    run()
    _ = replies()

    write_file("box/spool/a.1.2{second}", if is_repeat { "text" } else { "other" })
    send("a.1.1")
    run()
    expect names_in("outbox")
      == ["a.1.1.receipt", if is_repeat { "a.1.2.receipt" } else { "a.1.2.refusal" }]
    expect take_named("collection")
      == ["a.000001.000000000001=a.1.1", "a.000001.000000000002{first}=text"]
    expect take_named("refused") == if is_repeat { [] } else { ["a.1.2{second}=other"] }
    expect status().contains("reused") == (is_released and not is_repeat)
    for folder in ["spool", "held"] { expect all_names_in(folder).is_empty() }
  })
}

test "of several files for a number in one pass, the first by name is stored" with scenarios {
  with_inbox(() => {
    send("a.1.1.xml a.1.1.json")
    write_file("box/spool/a.1.1.pdf", "a.1.1.json")
    run()
    expect take_named("collection") == ["a.000001.000000000001.json=a.1.1.json"]
    expect take_named("refused") == ["a.1.1.xml=a.1.1.xml"]
  })
}

test "what comes under a rejected number has its own type, even if it was waiting" with scenarios {
  with_inbox(() => {
    (first, second) = (each(endings), each(endings))
    write_file("box/spool/a.1.2{first}", "text")
    run()
    send("a.1.1")
    write_file("box/spool/a.1.2{second}", "text")
    _ = log_of("reject box a 1.2")
    expect take_named("collection").last() == "a.000001.000000000002{second}=text"
    expect take_named("refused") == ["a.1.2{first}=text"]
  })
}

test "a refused message keeps its type, however many zeros its name has" with scenarios {
  with_inbox(() => {
    _ = exchange("a.1.2")
    size = each(12, 230, 231, 255)
    name = "a.1.{2.zero_pad(size - "a.1..asice".size)}.asice"
    for _ in 0..2 { _ = exchange(name) }
    kept = if size <= 230 { copy name } else { "a.1.2.asice" }
    expect names_in("refused") == [kept, "{kept}~2"]
  })
}

test "whatever fails, each message is released once with the type that it came with"
    with scenarios {
  with_inbox(() => {
    _ = exchange("a.1.2.pdf")
    send("a.1.1.xml a.1.3")
    _ = simulate(() => run_command("run box"))
    early = take_named("collection")
    if each(false, true) { power_loss() }

    // These are repeats, and the last one may find its first still in the spool.
    write_file("box/spool/a.1.2", "a.1.2.pdf")
    write_file("box/spool/a.1.3.json", "a.1.3")
    run()
    power_loss()
    run()
    expect early + take_named("collection") == [
      "a.000001.000000000001.xml=a.1.1.xml",
      "a.000001.000000000002.pdf=a.1.2.pdf",
      "a.000001.000000000003=a.1.3",
    ]

    for folder in ["spool", "held", "collection", "refused"] {
      expect all_names_in(folder).is_empty()
    }
  })
}

test "whatever fails, a rejected message keeps its type, and leaves no hidden name behind"
    with scenarios {
  with_inbox(() => {
    _ = exchange("a.1.1")
    ahead = lose_half_saved_release("a.1.2.pdf", "a.000001.000000000002.pdf")
    code = simulate(() => run_command("reject box a 1.2").exit_code)
    write_file("box/memory/a", ahead)
    is_too_late = status().contains("released a 1.1-1.2")
    expect code != 0 or not is_too_late
    write_file("box/spool/a.1.2.xml", "a.1.2.pdf")
    run()
    expect all_names_in("collection")
      == ["a.000001.000000000002.{if is_too_late { "pdf" } else { "xml" }}"]
    expect names_in("refused").first() == if is_too_late { none } else { "a.1.2.pdf" }
  })
}

data Delivery { sent: [(Number, EndingId); 2], rejected: Number?, interruption: Interruption }

// A number comes under several types, and each file's text is the name that it came with.
test "after one interruption upon another, every file still has the type that it came with" (
  deliveries: [Delivery; 8],
) with scenarios {
  with_inbox(() => {
    var collected = List<Text>()
    _ = exchange("a.1.2.pdf a.1.3.asice")
    for delivery in deliveries {
      for (number, ending) in delivery.sent { send("a.1.{number}{endings[ending]}") }
      command = if delivery.rejected is some(number) {
        "reject box a 1.{number}"
      } else {
        "run box"
      }

      _ = interrupt(command, delivery.interruption)
      collected.append(take_named("collection"))
    }

    send(three_messages)
    run()
    collected.append(take_named("collection"))
    expect collected.size == 3
    for at, file in collected {
      expect endings.any(
        ending => file == "a.000001.00000000000{at + 1}{ending}=a.1.{at + 1}{ending}"
      )
    }

    for name in names_in("refused") { expect read_file("box/refused/{name}") == name.cut('~').0 }
    for folder in ["spool", "held", "collection"] { expect all_names_in(folder).is_empty() }
  })
}
