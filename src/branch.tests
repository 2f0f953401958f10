// A message of each kind, which would make a difference in its own round.
fn message_of(round: Round) -> Message {
  match round {
    :deal | :relay => :part([1])
    :alarm => :alarm(true)
    :alarm_echo => :alarm_echoes([true, true, true])
    :transcript => :transcript(:dealt([1]))
    :transcript_echo => :transcript_echoes([:dealt([1]), :dealt([1]), :dealt([1])])
  }
}

test "in every round, a message of the wrong kind is the same as silence" {
  var peer = Branch.new_peer(
    Plan { ring: Ring { branch_count: 5, source: 0 }, recording_size: 1, chunk_size: 1 },
    Trust(),
    1,
  )
  for round in Round.all {
    expect peer.round() == round
    right = message_of(round)

    // Branches 3 and 4 are two of this peer's witnesses, which it has to hear from.
    in_silence = peer.after([none, none, none, right, right])
    for wrong in Round.all.map(message_of).filter(message => message != right) {
      expect peer.after([wrong, wrong, wrong, right, right]) == in_silence
    }

    peer.receive([right, right, right, right, right])
    expect peer != in_silence
  }
}
