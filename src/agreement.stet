// The small agreement, which takes two rounds. Each branch makes a statement to its three
// witnesses, the branches that follow it in a ring. The witnesses echo it to everyone, and the
// majority stands. If the speaker is the liar, its witnesses are all honest, so everyone gets the
// same three echoes. If it isn't, at least two of the echoes are true.
import ./plan { BranchCount, BranchId }
import ./trust { Trust }

// What one witness heard from each of the three branches before it, nearest first.
pub type Echoes<T> = [T?; 3]

// What stands in for the echoes of a witness that sent none.
pub fn silence<T>() -> Echoes<T> { [none, none, none] }

pub fn witnesses(speaker: BranchId, count: BranchCount) -> [BranchId; 3] {
  require speaker < count

  [(speaker + 1) % count, (speaker + 2) % count, (speaker + 3) % count]
}

// `heard` has the statement that reached this witness from each branch.
pub fn echo<T: Copy>(witness: BranchId, heard: [T?]) -> Echoes<T> {
  require witness < heard.size, heard.size >= 4

  [
    heard[(witness - 1).floor_mod(heard.size)],
    heard[(witness - 2).floor_mod(heard.size)],
    heard[(witness - 3).floor_mod(heard.size)],
  ]
}

// Returns what the speaker is agreed to have said, given the echoes that came from each branch.
pub fn decide<T: Copy + Equal>(speaker: BranchId, echoes: [Echoes<T>]) -> T? {
  require speaker < echoes.size, echoes.size >= 4

  [first, second, third] = witnesses(speaker, echoes.size)
  majority(echoes[first][0], echoes[second][1], echoes[third][2])
}

fn majority<T: Copy + Equal>(a: T?, b: T?, c: T?) -> T? {
  if a == b or a == c { a } else if b == c { b } else { none }
}

// The rest proves that the agreement works. It allows for closed links, and covers the liar's own
// view too, as long as it's still in.

// The witness in one of the speaker's three seats.
pub spec fn witness_of(speaker: BranchId, seat: Int, count: BranchCount) -> BranchId {
  require speaker < count, 0 <= seat < 3
  claim result < count and result == witnesses(speaker, count)[seat]

  next = speaker + seat + 1
  if next < count { next } else { next - count }
}

pub proof fn echo_is_of_the_speaker<T: Copy + Equal>(speaker: BranchId, seat: Int, heard: [T?]) {
  require speaker < heard.size, 4 <= heard.size <= Size.max_items(), 0 <= seat < 3
  claim echo(witness_of(speaker, seat, heard.size), heard)[seat] == heard[speaker]
}

// Each witness has echoes of what honest speakers `said`, and of nothing from a closed link.
pub spec fn are_echoes_of<T: Copy + Equal>(
  said: [T?],
  echoes: [Echoes<T>],
  trust: Trust,
  liar: BranchId?,
) -> Bool {
  said.size == echoes.size
    and 4 <= said.size <= Size.max_items()
    and every speaker in 0..said.size {
      every seat in 0..3 {
        witness = witness_of(speaker, seat, said.size)
        if trust.is_open(speaker, witness) {
          speaker == liar or echoes[witness][seat] == said[speaker]
        } else {
          echoes[witness][seat] is none
        }
      }
    }
}

pub proof fn true_echoes_decide<T: Copy + Equal>(
  said: [T?],
  echoes: [Echoes<T>],
  speaker: BranchId,
  trust: Trust,
  liar: BranchId?,
) {
  require trust.allows(liar), are_echoes_of(said, echoes, trust, liar)
  require speaker < said.size, speaker != liar
  claim decide(speaker, echoes) == said[speaker]
}

// What can reach a listener when those echoes are sent. The liar tells only itself the truth.
pub spec fn is_view_of<T: Copy + Equal>(
  echoes: [Echoes<T>],
  view: [Echoes<T>],
  listener: BranchId,
  trust: Trust,
  liar: BranchId?,
) -> Bool {
  view.size == echoes.size and view.size <= Size.max_items() and every witness in 0..view.size {
    every seat in 0..3 {
      if trust.is_open(witness, listener) {
        (witness == liar and listener != liar) or view[witness][seat] == echoes[witness][seat]
      } else {
        view[witness][seat] is none
      }
    }
  }
}

// Every branch that's still in decides as if it had seen every witness's true echoes. So they all
// decide alike, and the liar can't change or suppress what an honest branch said.
pub proof fn every_view_agrees<T: Copy + Equal>(
  said: [T?],
  echoes: [Echoes<T>],
  view: [Echoes<T>],
  listener: BranchId,
  speaker: BranchId,
  trust: Trust,
  liar: BranchId?,
) {
  require trust.allows(liar), not trust.is_expelled(listener), speaker < said.size
  require are_echoes_of(said, echoes, trust, liar), is_view_of(echoes, view, listener, trust, liar)

  claim decide(speaker, view) == decide(speaker, echoes)
  claim if speaker != liar { decide(speaker, view) == said[speaker] }
  claim if trust.is_expelled(speaker) { decide(speaker, view) is none }

  first = witness_of(speaker, 0, said.size)
  second = witness_of(speaker, 1, said.size)
  third = witness_of(speaker, 2, said.size)
  prove decide(speaker, view) == majority(view[first][0], view[second][1], view[third][2])
  prove decide(speaker, echoes) == majority(echoes[first][0], echoes[second][1], echoes[third][2])
  trust.closes_one_link(liar)
}
