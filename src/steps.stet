// What the composer has written, in order. It's only put into words once all of it will do.
import ./edits { Edit, Gist }
import ./instruction { Instruction }
import ./omissions { Omission }
import ./runs { Gathering }

// A step `misleads` if it moves a numbered line or takes a paragraph apart.
pub data Step { passage: Size, work: Work, misleads: Bool }

// One instruction, whose phrasings all have the same effect, or some omissions and the runs that
// they make.
pub type Work = one(List<Instruction>, Subject) | omissions(List<Omission>, List<Gathering>)

// What an instruction is for, which decides the other methods that are offered with it.
pub type Subject = repeats_in_several_lines(Gist) | edits(List<Edit>) | passage
