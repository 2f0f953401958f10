import random

type FewBranches = Int where 4 <= it <= 7
type SmallChunk = Int where 1 <= it <= 12
type ShortRecording = List<u8> where it.size <= 40

test "with no liar, every branch gets the recording, in four rounds a chunk" (
  recording: ShortRecording,
  branch_count: FewBranches,
  chunk_size: SmallChunk,
) {
  outcome = run(Frozen.of(copy recording), branch_count, chunk_size)
  expect outcome.honest.size == branch_count
  expect outcome.honest.all(branch => branch.contents == recording and branch.inquiries.is_empty())
  expect outcome.rounds == 4 * recording.size.ceil_div(chunk_size)
  expect outcome.bytes_sent[:transcripts] == 0
}

test "a quiet broadcast costs little more than sending each peer a copy" {
  var rng = random.new(1)
  outcome = run(Frozen.of(rng.bytes(80_000)), 10, 40_000)

  // Each of 9 parts, an eighth of the chunk, goes to its peer and from there to 8 more.
  payload = 9 * 9 * 80_000 / 8
  expect payload <= outcome.bytes_sent[:parts] < payload + payload / 100
  expect outcome.bytes_sent[:alarms] < payload / 100
}
