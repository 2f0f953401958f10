// Words the outcome of a broadcast for the person who ran it.
import codec
import sha256
import ./branch { Inquiry }
import ./plan { BranchId, CappedBranchCount }
import ./simulation { Outcome }
import ./trust { Dispute, Grounds, Trust }

pub fn describe(
  outcome: Outcome,
  shows_source: Bool,
  shows_known: Bool,
  resized_from: CappedBranchCount?,
) -> Text {
  plan = outcome.honest[0].plan
  trust = outcome.trust()
  expulsions = trust.expelled.map((branch, grounds) => "branch {branch}, {reason(grounds)}")

  var lines: List<Text> = [
    "recording: {plan.recording_size.with_noun("byte", "bytes")} in "
      + plan.chunk_count().with_noun("chunk", "chunks"),
  ]
  if shows_source { lines.push("source: branch {plan.ring.source}") }
  if shows_known { lines.push("known before: {summary(outcome.setup.known)}") }
  if resized_from is some(count) {
    lines.push("resized: from {count} to {plan.ring.branch_count} branches")
  }

  lines.push("rounds: {outcome.rounds.with_commas()} of at most {plan.max_rounds().with_commas()}")
  lines.extend(outcome.inquiries().map(inquiry_line))
  lines.push("disputes: {listed(trust.disputes.map(pair))}")
  lines.push("expelled: {listed(expulsions)}")
  lines.push("bytes sent: {outcome.bytes_sent.values().sum().with_commas()}")
  for purpose, bytes in outcome.bytes_sent { lines.push("  {purpose}: {bytes.with_commas()}") }

  lines.push("honest branches: {numbers(outcome.honest.map(branch => branch.id))}")
  lines.push(
    "agreed contents: {outcome.contents().size.with_noun("byte", "bytes")}, {verdict(outcome)}"
  )
  lines.push("  sha256: {codec.hex(sha256.sha256(outcome.contents()))}")
  lines.join("\n") + "\n"
}

fn summary(known: Trust) -> Text {
  var findings = known.disputes.map(dispute => "dispute {pair(dispute)}")
  for branch, _ in known.expelled { findings.push("expelled {branch}") }
  if findings.is_empty() { "nothing" } else { findings.join("; ") }
}

fn inquiry_line(inquiry: Inquiry) -> Text {
  var line = "inquiry in chunk {inquiry.chunk}: alarm from {numbers(inquiry.alarmed)}"
  for dispute in inquiry.findings.disputes { line.add("; dispute {pair(dispute)}") }
  for (branch, _) in inquiry.findings.violations { line.add("; violation by {branch}") }
  line
}

table reason(grounds: Grounds) -> Str {
  :too_many_disputes           => "for disputing more peers than could be lying"
  :violation(:no_transcript)   => "for giving no valid transcript"
  :violation(:false_alarm)     => "for an alarm that its own transcript doesn't bear out"
  :violation(:hidden_mismatch) => "for keeping quiet about a mismatch in its own transcript"
}

fn verdict(outcome: Outcome) -> Str {
  if not outcome.is_complete() {
    "incomplete because the source was expelled"
  } else if outcome.is_intact() {
    "the same as the source's recording"
  } else {
    "not the same as the lying source's recording"
  }
}

fn pair(dispute: Dispute) -> Text { "{dispute.low}-{dispute.high}" }

fn numbers(branches: [BranchId]) -> Text { listed(branches.map(branch => "{branch}")) }

fn listed(items: [Text]) -> Text {
  if items.is_empty() { "none" } else { items.join(", ") }
}
