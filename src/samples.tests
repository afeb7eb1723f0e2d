// Generates a regulation and an edited copy of it. They use few words and numbers, so that repeats,
// duplicate numbers and awkward punctuation are common.
import random
import ./lines

const pieces: List<Text> = [
  " notice", " notice", " the", " the", " fee", " Dog", " a", " of", " licence-holder", " 1,500",
  " 5", ",", ".", ";", "—", " (", ")", " “", "”", " “dog”", "’s", " ", "\t", "s", " é", " (a)",
  " 2.", "\n1.", "\n2.", "\n3.", "\n4.—(1)", "\n(2)", "\n(a)", "\n(b)", "\n(i)", "\nFees", "\n",
  "\n2.1", " (i)", "\nProvided", "\n3", "\n3 Fees", "\n(a)the", " May", "\nSCHEDULE",
  "\nSCHEDULE 1", "\nSchedule", " Schedule", "\n“dog”", "\n“fee” means—", " A", " II",
  "\nSCHEDULE B",
]

pub type Alteration =
  | insert(at: u8, piece: u8)
  | remove(at: u8)
  | exchange(at: u8, piece: u8)
  | exchange_all(at: u8, piece: u8)

pub data Sample { pieces: List<u8>, alterations: List<Alteration> }

pub fn Sample.original(self) -> List<Text> { text_of(@picks()) }

pub fn Sample.edited(self) -> List<Text> {
  var picks = @picks()
  for alteration in @alterations {
    match alteration {
      :insert(at, piece) => picks.insert(at % (picks.size + 1), piece % pieces.size)
      _ if picks.is_empty() => {}
      :remove(at) => _ = picks.remove(at % picks.size)
      :exchange(at, piece) => picks[at % picks.size] = piece % pieces.size
      :exchange_all(at, piece) => {
        chosen = picks[at % picks.size]
        picks = picks.map(pick => if pick == chosen { piece % pieces.size } else { pick })
      }
    }
  }

  text_of(picks)
}

fn Sample.picks(self) -> List<Int> { @pieces.map(piece => Int(piece) % pieces.size) }

fn text_of(picks: [Int]) -> List<Text> { lines.of(picks.map(pick => pieces[pick]).join("")) }

// Generated values are mostly small, so this makes a sample of a few paragraphs from a seed.
pub fn seeded(seed: u64) -> Sample {
  var rng = random.new(seed), sample = Sample { pieces: [], alterations: [] }
  for _ in 0..rng.below(150) { sample.pieces.push(some_piece(edit rng)) }
  for _ in 0..rng.below(8) {
    (at, piece) = (u8(rng.below(256)), some_piece(edit rng))
    sample.alterations.push(match rng.below(4) {
      0 => :insert(at, piece)
      1 => :remove(at)
      2 => :exchange(at, piece)
      else => :exchange_all(at, piece)
    })
  }

  sample
}

// Half of the pieces are plain words, so that lines are long enough to be amended piecemeal.
fn some_piece(edit rng: random.Rng) -> u8 {
  u8(rng.below(if rng.below(2) == 0 { 8 } else { pieces.size }))
}
