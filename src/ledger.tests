test "a ledger gives its disputes in the order found, and then its expulsion" {
  text = "branches 12\ndispute 2-11\ndispute 1-2\nexpelled 2 disputes\n"
  ledger = parse(text)
  expect ledger.branch_count == 12
  expect ledger.trust.disputes.keys() == [Dispute.between(2, 11), Dispute.between(1, 2)]
  expect ledger.trust.expelled == Map.of_pairs([(2, :too_many_disputes)])
  expect ledger.text() == text
}

test "each violation has its word" {
  for (word, violation) in [
    ("no-transcript", Violation.no_transcript),
    ("false-alarm", Violation.false_alarm),
    ("hidden-mismatch", Violation.hidden_mismatch),
  ] {
    expect parse("branches 4\nexpelled 3 {word}\n").trust.expelled.get(3) == :violation(violation)
  }
}

expect parse("branches 200\n").text() == "branches 200\n"
expect parse("branches 200") fails Invalid { .. }

fn refusal_of(saved: [u8]) -> Text? {
  _ = parse(saved) catch e { return "{e.reason}" }
  none
}

test "a ledger that isn't in the form is refused, by its line" {
  expect refusal_of("") == "it's empty"
  for first in [
    "", "branches", "branches 3", "branches 201", "branches 04", "branches +4", "branches 4\r",
    " branches 4", "dispute 1-2",
  ] {
    expect refusal_of("{first}\n") == "line 1 has to be `branches N`, with N from 4 to 200"
  }

  for second in [
    "",
    "branches 4",
    "dispute 1",
    "dispute 1-",
    "dispute 1-1",
    "dispute 2-1",
    "dispute -1-2",
    "dispute 1-2-3",
    "dispute 01-2",
    "dispute 1-2 ",
    "dispute  1-2",
    "dispute 1-99999999999999999999",
    "expelled 2",
    "expelled 2 false_alarm",
    "expelled -1 false-alarm",
    "expelled 2 false-alarm twice",
  ] {
    expect refusal_of("branches 4\n{second}\n")
      == "line 2 isn't `dispute LOW-HIGH` or `expelled BRANCH GROUNDS`"
  }
}

test "a ledger that one liar couldn't have left is refused, with the reason" {
  for (findings, reason) in [
    ("dispute 1-2\ndispute 1-2", "line 3 repeats a dispute"),
    ("expelled 1 false-alarm\ndispute 1-2", "line 3 comes after the expulsion"),
    ("expelled 1 false-alarm\nexpelled 1 no-transcript", "line 3 repeats an expulsion"),
    ("dispute 1-4", "it names a branch that doesn't exist"),
    ("expelled 4 false-alarm", "it names a branch that doesn't exist"),
    (
      "dispute 0-1\ndispute 2-3",
      "no branch is in every dispute, so one liar couldn't have left it",
    ),
    (
      "dispute 1-2\nexpelled 1 false-alarm\nexpelled 2 false-alarm",
      "it expels more than one branch",
    ),
    ("dispute 1-2\nexpelled 3 false-alarm", "it expels a branch that isn't in every dispute"),
    ("dispute 1-2\nexpelled 2 disputes", "it expels a branch for disputes, but has fewer than two"),
    ("dispute 1-2\ndispute 2-3", "it has two or more disputes, but expels nobody for disputes"),
  ] {
    expect refusal_of("branches 4\n{findings}\n") == reason
  }
}

// Whether one liar among four branches could have left these findings. No dispute is repeated, and
// some branch is in them all. Only that branch may be expelled, and it's expelled for its disputes
// exactly when it has two or more. This is a model, so it shares no code with `parse`.
fn is_acceptable(pairs: [(Int, Int)], expulsions: [(Int, Text)]) -> Bool {
  suspects = [0, 1, 2, 3].filter(id => pairs.all(((low, high)) => id == low or id == high))
  Set.of(pairs).size == pairs.size
    and pairs.all(((_, high)) => high < 4)
    and not suspects.is_empty()
    and match expulsions {
      [] => pairs.size < 2
      [(branch, word)] => suspects.has(branch) and (word == "disputes") == (pairs.size >= 2)
      else => false
    }
}

fn lists_of<T: Copy>(items: [T], longest: Int) -> List<List<T>> {
  var lists: List<List<T>> = [[]]
  if longest == 0 { return lists }
  for rest in lists_of(items, longest - 1) {
    for item in items { lists.push(rest + [item]) }
  }

  lists
}

test "every small ledger is accepted just if the rule allows it, and is written as it was read" {
  var links = List<(Int, Int)>(), verdicts = List<(Int, Text)>()
  for branch in 0..5 {
    for low in 0..branch { links.push((low, branch)) }
    for word in ["disputes", "no-transcript", "false-alarm", "hidden-mismatch"] {
      verdicts.push((branch, word))
    }
  }

  for pairs in lists_of(links, 3) {
    for expulsions in lists_of(verdicts, if pairs.size < 3 { 2 } else { 1 }) {
      var text = "branches 4\n"
      for (low, high) in pairs { text.add("dispute {low}-{high}\n") }
      for (branch, word) in expulsions { text.add("expelled {branch} {word}\n") }

      if is_acceptable(pairs, expulsions) {
        expect parse(text).text() == text
      } else {
        expect parse(text) fails Invalid { .. }
      }
    }
  }
}

test "with any byte changed, a ledger is refused or is read as it stands" (byte: u8) {
  original = "branches 12\ndispute 1-2\ndispute 2-11\nexpelled 2 disputes\n"
  for at in 0..original.size {
    var saved = copy original.bytes
    saved[at] = byte
    if refusal_of(saved) is none { expect parse(saved).text().bytes == saved }
  }
}

test "a resize changes just the number of branches, down to the highest that a finding names" {
  count = each(4, 5, 6, 7, 8, 9, 200)
  for (findings, highest) in [
    ("", 0),
    ("dispute 1-2\n", 2),
    ("dispute 1-5\n", 5),
    ("dispute 4-7\n", 7),
    ("expelled 4 false-alarm\n", 4),
    ("dispute 2-6\nexpelled 2 no-transcript\n", 6),
    ("dispute 1-2\ndispute 2-5\nexpelled 2 disputes\n", 5),
    ("dispute 2-6\ndispute 1-2\ndispute 2-4\nexpelled 2 disputes\n", 6),
    ("dispute 0-5\ndispute 1-5\nexpelled 5 disputes\n", 5),
  ] {
    ledger = parse("branches 8\n{findings}")
    if count > highest {
      expect ledger.resized(count).text() == "branches {count}\n{findings}"
    } else {
      refusal = ledger.resized(count).text() catch e { "{e.branch}" }
      expect refusal == "{highest}"
    }
  }
}

test "a ledger is known by its first bytes, whatever follows its first line" (rest: [u8]) {
  for branch_count in 4..=200 {
    saved = concat([Ledger { branch_count }.text(), rest])
    expect has_first_line(saved.first_items(max_first_line_size))
  }
}

test "wherever a ledger is cut, it's refused or has just its first lines" (
  branch_count: CappedBranchCount,
  drawn_liar: u8,
  drawn_peers: [u8],
) {
  liar = Int(drawn_liar) % branch_count
  peers = drawn_peers.map(peer => Int(peer) % branch_count).filter(peer => peer != liar)
  findings = Findings { disputes: peers.map(peer => Dispute.between(liar, peer)) }
  whole = Ledger { branch_count, trust: Trust().after(findings) }.text()
  expect parse(whole).text() == whole
  for size in 1..whole.size {
    start = whole[..size]
    if refusal_of(start) is some(reason) {
      expect reason.contains("cut short") == not start.ends_with("\n")
    } else {
      expect whole.starts_with(parse(start).text())
    }
  }
}
