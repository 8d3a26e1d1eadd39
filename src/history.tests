import calls { Edit, Seen }
import test_tabs { BrowserTab, css }
import server/scenarios { kill, start, wait }
import ./account { joined, signed_in }
import ./amendments
import ./application { Wording, worded }
import ./classroom { Classroom, amending, user_id }
import ./events { Version }
import ./exercises
import ./inventions
import ./main { play }
import ./management
import ./reviews
import ./rulings
import ./sample_tree
import ./screens { headlines, pick }
import ./small_tree { milking_stool, rivet, saddle, seat }

with scenarios

test "a claim's history has each step, newest first, with what was said" with test_tabs {
  play(() => {
    room = small_tree.with_four_claims()
    room.rule(2, :anticipated(milking_stool))
    tab = room.ann.open_tab(room.address("claims/2/amend"))
    pick(tab, "Features", ["saddle"])
    tab.type("Remarks", "It has no saddle.")
    tab.click("File the amendment")
    room.rule(2, :allowed)
    room.amend(1, none, [seat, rivet])

    tab.reload()
    expect tab.texts(css(".history .headline")) == [
      "The amendment of claim 1 reopened the claim",
      "bo allowed the claim",
      "ann amended the claim",
      "bo rejected the claim",
      "ann filed the claim",
    ]
    expect tab.texts(css(".history blockquote"))
      == ["See the chart.", "It has no saddle.", "See the chart."]
    expect tab.texts(css(".history ins")) == ["; saddle"]

    // Claim 3 had no ruling to reopen.
    tab.visit(room.case_address(3))
    expect tab.texts(css(".history .headline")) == ["ann filed the claim"]
  })
}

test "the history still names an invention that has been deleted" with test_tabs {
  play(() => {
    room = small_tree.with_four_claims()
    room.rule(2, :anticipated(milking_stool))
    room.ida.send(Server.inventions.delete(room.id, Seen.of(room.art().inventions[0])))
    tab = room.ann.open_tab(room.case_address(2))
    expect tab.has_text(css(".history"), "Rejected as anticipated by Milking stool.")
  })
}

test "the history marks just the rulings that went against the chart" with test_tabs {
  play(() => {
    room = small_tree.with_four_claims()
    for number in [1, 4] { room.rule(number, :allowed) }
    expect room.ann.open_tab(room.case_address(1)).texts(css(".history .badge"))
      == ["Against the chart"]
    expect room.ann.open_tab(room.case_address(4)).count(css(".history .badge")) == 0
  })
}

test "an amendment's entry has the base and the terms' names, as they were and as they became" {
  play(() => {
    room = small_tree.with_four_claims()
    room.amend(3, 1, [rivet, seat])
    expect room.ann.send(Server.history.of_claim(room.claim_id(3))).entries[0].event == :amended(
      Version { title: "A stool", builds_on: 2, features: ["handle"] },
      Version { title: "A stool", builds_on: 1, features: ["rivet", "seat"] },
    )
  })
}

test "a claim's screen gets the latest 200 entries of a longer history" {
  play(() => {
    room = small_tree.with_four_claims()
    for i in 0..200 {
      room.amend(4, none, [if i % 2 == 0 { rivet } else { seat }])
    }

    room.withdraw(room.ann, 4)
    events = room.ann.send(Server.history.of_claim(room.claim_id(4))).entries.map(it => it.event)
    expect events.size == 200 and events[0] is :withdrawn and events[199] is :amended(_, _)
  })
}

// Each entry's remarks are its number, counting from `first`.
fn retitle_claim_1(room: Classroom, times: Int, first: Int = 0) {
  var was = room.wording(1)
  for i in 0..times {
    wording = Wording { ..was, title: if was.title == "Stool" { "Stool." } else { "Stool" } }
    change = amending(was, wording, remarks: "{first + i}")
    was = room.ann.send(Server.amendments.amend(room.id, 1, change)).wording
  }
}

fn older_notice(tab: BrowserTab) -> List<Text> { tab.texts(css(".older p")) }

const show_older = "Show older entries"

test "a ruling that's over 200 entries back is counted, and can be brought up" with test_tabs {
  set_time_limit(2m)
  play(() => {
    room = sample_tree.with_two_claims()
    room.rule(1, :anticipated(sample_tree.camp_stool))
    retitle_claim_1(room, 198)
    tab = room.bo.open_tab(room.case_address(1))
    expect headlines(tab).size == 200 and headlines(tab)[199] == "ann filed the claim"
    expect older_notice(tab).is_empty() and not tab.is_visible(show_older)

    retitle_claim_1(room, 7)
    tab.reload()
    expect headlines(tab) == List<Text>.filled(200, "ann corrected the claim")
    expect older_notice(tab) == ["There are 7 older entries."]

    tab.click(show_older)
    expect headlines(tab)
      == List<Text>.filled(205, "ann corrected the claim")
        + ["bo rejected the claim", "ann filed the claim"]
    expect older_notice(tab).is_empty() and not tab.is_visible(show_older)
  })
}

test "older entries go to whoever may read the claim, and to nobody else" {
  play(() => {
    room = sample_tree.with_two_claims()
    retitle_claim_1(room, 206)
    id = room.claim_id(1)
    latest = room.bo.send(Server.history.of_claim(id))
    asking = Server.history.of_claim(id, before: latest.entries.last()?.id)
    room.ida.send(Server.management.set_closed(room.id, true))
    for reader in [copy room.ann, copy room.bo, copy room.ida] {
      older = reader.send(asking)
      expect older.entries.size == 7 and older.older_count == 0
    }

    for outsider in [joined("mal"), signed_in("admin")] {
      expect outsider.send(asking) fails e and e.kind is :not_found
    }

    // A removed student's history isn't even counted.
    room.ida.send(Server.management.remove_student(room.id, id.author_id))
    expect room.ann.send(asking) fails e and e.kind is :not_found
    for call in [asking, Server.history.of_claim(id)] {
      expect room.bo.send(call) == Excerpt { entries: [], older_count: 0 }
    }
  })
}

test "what was brought up for one claim isn't shown with the next" with test_tabs {
  set_time_limit(2m)
  play(() => {
    room = sample_tree.with_two_claims()
    for i in 0..202 { room.retitle(2, "Stool {i}") }
    retitle_claim_1(room, 203, first: 2)
    tab = room.bo.open_tab(room.case_address(2))
    tab.click(show_older)
    tab.click("Claim 1")
    expect check_history(tab, 204) == 200
  })
}

// The screen has the newest entries, each once and with no gap, and counts all the rest. The filing
// is entry 1, and has no remarks. Returns how many it shows.
fn check_history(tab: BrowserTab, total: Int) -> Int {
  shown = headlines(tab).size
  expect tab.texts(css(".history blockquote"))
    == List.filled_by(min(shown, total - 1), i => "{total - i}")

  counted: List<Text> = match total - shown {
    0 => []
    1 => ["There is 1 older entry."]
    else => ["There are {total - shown} older entries."]
  }

  expect older_notice(tab) == counted and tab.is_visible(show_older) == (shown < total)
  shown
}

test "every entry is shown or counted, even as more arrive, and each can be reached"
    with test_tabs {
  set_time_limit(5m)
  play(() => {
    (length, arriving) = each((201, 0), (400, 1), (401, 3), (201, 200), (201, 201))
    room = sample_tree.with_two_claims()
    retitle_claim_1(room, length - 1, first: 2)
    tab = room.bo.open_tab(room.case_address(1))
    expect check_history(tab, length) == 200
    tab.click(show_older)
    expect check_history(tab, length) == min(length, 400)

    tab.set_network(:offline)
    retitle_claim_1(room, arriving, first: length + 1)
    tab.set_network(:ok)
    wait(1m)
    total = length + arriving
    var shown = check_history(tab, total)

    // What was brought up stays, unless more than a screenful has come in above it.
    expect shown == if arriving <= 200 { min(length, 400) + arriving } else { 200 }
    while shown < total {
      tab.click(show_older)
      shown = min(shown + 200, total)
      expect check_history(tab, total) == shown
    }

    expect headlines(tab).last() == "ann filed the claim"
  })
}

// This is the longest text that's allowed, and takes 8,000 bytes.
fn longest_remarks() -> Remarks { "😀".repeat(2_000) }

fn amend_at_length(room: Classroom, times: Int) {
  var was = copy room.claims(room.ann)[3].wording
  for _ in 0..times {
    wording = worded(none, [if was.features == [rivet] { seat } else { rivet }])
    change = amending(was, wording, remarks: longest_remarks())
    was = room.ann.send(Server.amendments.amend(room.id, 4, change)).wording
  }
}

const history_is_full = "as much as one student can"

test "a student who amends without end is stopped, and their classmates aren't" {
  set_time_limit(2m)
  play(() => {
    room = small_tree.with_four_claims()
    expect amend_at_length(room, 700) fails e and e.message.contains(history_is_full)
    room.rule(4, :allowed)
    room.file(room.bo, none, [saddle])
  })
}

// What a student can do any number of times, if someone keeps reopening the ruling.
type Repeatable = amend | rule | appeal

fn write_at_length(room: Classroom, step: Repeatable) {
  if step is :amend { return amend_at_length(room, 1) }
  reasons = if step is :rule { longest_remarks() } else { "No." }
  room.bo.send(Server.rulings.rule(room.seen(4), :unclear, reasons))
  if step is :appeal {
    room.ann.send(Server.reviews.appeal(room.seen(4), longest_remarks()))
  }

  room.ida.send(Server.reviews.reopen(room.seen(4), longest_remarks()))
}

test "however a student writes, they get about 5 MB of history, and can't start afresh" {
  set_time_limit(5m)
  play(() => {
    (room, step) = (small_tree.with_four_claims(), each(Repeatable.all))
    (name, writer) = if step is :rule { ("bo", copy room.bo) } else { ("ann", copy room.ann) }
    for _ in 0..4_500_000 / 8_000 { write_at_length(room, step) }

    room.ida.send(Server.management.remove_student(room.id, user_id(name)))
    kill()
    start([])
    _ = writer.send(Server.exercises.join(room.code()))

    var refusal = ""
    for _ in 0..500_000 / 8_000 {
      write_at_length(room, step) catch error {
        refusal = error.message
        break
      }
    }

    expect refusal.contains(history_is_full)
  })
}

test "if the history has room for only some of the claims, none is allowed" {
  set_time_limit(5m)
  play(() => {
    room = small_tree.with_four_claims()
    for _ in 0..20 { room.file(room.ann, 3, [saddle]) }
    for _ in 0..4_900_000 / 8_200 { write_at_length(room, :rule) }

    expect room.allow_together(3, reasons: longest_remarks()) fails e
      and e.message.contains(history_is_full)
    expect room.standings().all(it => it is :waiting)
    room.bo.send(Server.rulings.rule(room.seen(3), :allowed, longest_remarks()))
  })
}
