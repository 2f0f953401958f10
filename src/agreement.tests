expect witnesses(0, 4) == [1, 2, 3]
expect witnesses(4, 6) == [5, 0, 1]

// Returns every witness's echoes, when witness w heard `told(speaker, w)`.
fn echoes_of(count: Size, told: fn(Int, Int) -> Int?) -> List<Echoes<Int>> {
  List.filled_by(count, witness => {
    echo(witness, List.filled_by(count, speaker => told(speaker, witness)))
  })
}

test "a lying witness is outvoted" {
  count = each(4..8)
  forged: Int? = each(none, 99)
  var echoes = echoes_of(count, (speaker, _) => 10 + speaker)
  echoes[each(0..count)] = [forged, forged, forged]
  for speaker in 0..count { expect decide(speaker, echoes) == 10 + speaker }
}

test "a speaker who tells two witnesses the same thing is held to it" {
  odd_one = each(1..4)
  echoes = echoes_of(5, (_, witness) => if witness == odd_one { 7 } else { 8 })
  expect decide(0, echoes) == 8
}

test "a speaker who tells three stories has said nothing" {
  expect decide(0, echoes_of(5, (_, witness) => witness)) is none
}
