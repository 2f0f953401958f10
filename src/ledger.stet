// The disputes and expulsions that are kept from one run to the next, and their form as text.
import ./plan { BranchId, CappedBranchCount }
import ./trust { Dispute, Findings, Grounds, Trust, Violation, why_not_one_liar }

// The rule holds of a ledger that's about to be saved too, so the next run never refuses it.
pub data Ledger { branch_count: CappedBranchCount, trust: Trust = Trust() }
  where flaw(branch_count, trust.disputes, trust.expelled) is none

pub data Invalid { reason: LogLine }

pub data CannotClose { branch: BranchId }

pub CannotClose is Shown {
  fn text(self) -> LogLine {
    "closing branch {@branch} would lose the ledger's findings about it"
  }
}

// The same findings, among more branches or fewer. None may be dropped along with a branch that
// closes, since the liar could then force more inquiries.
pub fn Ledger.resized(self, branch_count: CappedBranchCount) -> Ledger {
  claim if succeeds {
    result.branch_count == branch_count and identical(result.trust, @trust)
  }

  // It's refused exactly when a finding names a branch that would close.
  claim succeeds
    == ((every dispute in @trust.disputes { dispute.high < branch_count })
      and every branch, _ in @trust.expelled { branch < branch_count })

  // So what it returns meets the rule that the next run applies.
  claim never panics

  named = @trust.disputes.map(dispute => dispute.high) + @trust.expelled.keys()
  if named.max() is some(branch) and branch >= branch_count { fail CannotClose { branch } }
  Ledger { ..self, branch_count }
}

// Says why no runs among these branches could have left these findings. They have to be about
// branches that exist, fit one liar, and expel it for its disputes exactly when it has two or more.
fn flaw(branch_count: Int, disputes: Set<Dispute>, expelled: Map<BranchId, Grounds>) -> LogLine? {
  if disputes.any(dispute => dispute.high >= branch_count)
      or expelled.any((branch, _) => branch >= branch_count) {
    return "it names a branch that doesn't exist"
  }

  if why_not_one_liar(disputes, expelled) is some(reason) { return reason }

  is_for_disputes = expelled.any((_, grounds) => grounds == :too_many_disputes)
  if is_for_disputes == (disputes.size >= 2) { return none }
  if is_for_disputes {
    return "it expels a branch for disputes, but has fewer than two"
  }

  "it has two or more disputes, but expels nobody for disputes"
}

table word_for(grounds: Grounds) -> Str {
  :too_many_disputes           => "disputes"
  :violation(:no_transcript)   => "no-transcript"
  :violation(:false_alarm)     => "false-alarm"
  :violation(:hidden_mismatch) => "hidden-mismatch"
}

pub fn Ledger.text(self) -> Text {
  var text = "branches {@branch_count}\n"
  for dispute in @trust.disputes { text.add("dispute {dispute.low}-{dispute.high}\n") }
  for branch, grounds in @trust.expelled { text.add("expelled {branch} {word_for(grounds)}\n") }
  text
}

// Reads just what `text` writes.
pub fn parse(saved: [u8]) -> Ledger {
  // What's left of a line may name another branch, so a ledger never ends in the middle of one.
  claim if succeeds { saved.last() == '\n' }

  if saved.is_empty() { fail Invalid { reason: "it's empty" } }
  if saved.last() != '\n' {
    fail Invalid { reason: "its last line has no newline, so it may be cut short" }
  }

  text = saved.utf8_lossy()
  lines = text.trim_suffix("\n").split('\n').list()
  branch_count = branch_count_in(lines[0])
    else fail Invalid { reason: "line 1 has to be `branches N`, with N from 4 to 200" }

  var disputes = Set<Dispute>(), expelled = Map<BranchId, Grounds>()
  for index in 1..lines.size {
    if dispute_in(lines[index]) is some(dispute) {
      if not expelled.is_empty() { fail at_line(index, "comes after the expulsion") }
      if disputes.has(dispute) { fail at_line(index, "repeats a dispute") }
      disputes.add(dispute)
    } else if expulsion_in(lines[index]) is some((branch, grounds)) {
      if expelled.has(branch) { fail at_line(index, "repeats an expulsion") }
      expelled[branch] = grounds
    } else {
      fail at_line(index, "isn't `dispute LOW-HIGH` or `expelled BRANCH GROUNDS`")
    }
  }

  if flaw(branch_count, disputes, expelled) is some(reason) { fail Invalid { reason } }

  // Recording the disputes expels a branch that has too many, as it did when they were found.
  violations = expelled.filter_map((branch, grounds) => {
    if grounds is :violation(violation) { some((branch, violation)) } else { none }
  })

  Ledger { branch_count, trust: Trust().after(Findings { disputes: disputes.keys(), violations }) }
}

pub const max_first_line_size = "branches 200\n".size

// Says whether a file that begins with these bytes has a ledger's first line. Whatever follows may
// be damaged, and still hold findings that are worth keeping.
pub fn has_first_line(start: [u8]) -> Bool {
  branch_count_in(start.cut('\n').0.utf8_lossy()) is not none
}

fn at_line(index: Size, problem: LogLine) -> Invalid {
  Invalid { reason: "line {index + 1} {problem}" }
}

fn branch_count_in(line: Str) -> CappedBranchCount? {
  CappedBranchCount.of(try number(try line.strip_prefix("branches ")))
}

fn dispute_in(line: Str) -> Dispute? {
  (first, second) = (try line.strip_prefix("dispute ")).cut('-')
  (low, high) = (try number(first), try number(try second))
  if low < high { Dispute { low, high } } else { none }
}

fn expulsion_in(line: Str) -> (BranchId, Grounds)? {
  (branch, word) = (try line.strip_prefix("expelled ")).cut(' ')
  every_kind = Violation.all.map(violation => Grounds.violation(violation)) + [:too_many_disputes]
  (try number(branch), try every_kind.first_where(grounds => word_for(grounds) == word))
}

// It has no sign and no leading zero.
fn number(word: Str) -> Size? {
  value = try Size.of(try word.to_int())
  if "{value}" == word { value } else { none }
}
