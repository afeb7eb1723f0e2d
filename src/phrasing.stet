// Finds the ways to say an edit within one line, with quotations just long enough to place it.
import unicode
import ./edits { Edit, Token }
import ./instruction { Amendment, Change, Instruction, Scope, Side, Which }
import ./quotation
import ./regulation { Regulation }
import ./wording

// Words to quote, and what to do at them.
pub data Form { quoted: Text, change: Change }

// A form that would make an edit, if it were applied to the occurrence that starts `at`.
pub data PlacedForm { form: Form, at: Size }

type Verb = substitute | omit | insert(Side)

// A quotation takes in at most this many of the unchanged tokens around its edit.
const max_context = 6

// Returns instructions that make exactly these edits to a line, the most readable first. The edits
// must be repeats of one another if there are several. There may be no such instruction.
pub fn phrasings(text: Regulation, line: Size, wanted: [Edit]) -> List<Instruction> {
  words = text.lines[line]
  expected = [instruction.one_line(line, edits.made(words, wanted))]
  citation = text.cite(text.scope_at(line))
  scope: Scope = :paragraphs([citation])
  tokens = edits.tokens(words)
  others = wanted[1..].map(other => forms(words, tokens, other, max_context))

  // A mark that can't be quoted alone is quoted with a word, and not just with a bracket.
  gist = wanted[0].gist()
  needs_word = gist.removed is "," | "." and selection(text, scope, gist.removed, line, []) is none

  // For each verb, keep the shortest form that has to count occurrences, and the shortest that
  // doesn't.
  var found = List<Instruction>(), kinds = List<(Verb, Bool)>()
  for placed in forms(words, tokens, wanted[0], max_context) {
    form = placed.form
    if kinds.has((verb(form.change), false)) { continue }
    if needs_word and not quotation.has_word(form.quoted) { continue }
    starts =
      [placed.at] + others.filter_map(own => own.first_where(other => other.form == form)?.at)
    if starts.size < wanted.size { continue }
    which = selection(text, scope, form.quoted, line, starts) else continue
    kind = (verb(form.change), which is :counted(_))
    candidate: Instruction =
      :amend_words(Amendment { scope, quoted: form.quoted, which, change: form.change })
    if not kinds.has(kind) and candidate.has_effect(text, expected) {
      kinds.push(kind)
      found.push(candidate)
    }
  }

  for side in Side.all {
    candidate: Instruction = :add_words(citation, side, gist.added)
    if candidate.has_effect(text, expected) { found.push(candidate) }
  }

  found.sorted_by(candidate => effort(candidate, gist))
}

// Returns the forms that may make an edit, with the shorter quotations first for each verb.
pub fn forms(line: Str, tokens: [Token], one: Edit, context: Size) -> List<PlacedForm> {
  gist = one.gist()
  preceding = tokens[..tokens.partition_point(token => token.end <= one.start)].last_items(context)
  following =
    tokens[tokens.partition_point(token => token.start < one.end())..].first_items(context)
  starts = [one.start] + preceding.reversed().map(token => token.start)
  ends = [one.end()] + following.map(token => token.end)
  var found = List<PlacedForm>()
  if gist.added.is_empty() { add_form(edit found, line, one.start, one.end(), :omit) }
  if gist.removed.is_empty() {
    for start in starts {
      add_form(edit found, line, start, one.start, :insert(:after, gist.added))
    }

    for end in ends {
      add_form(edit found, line, one.end(), end, :insert(:before, gist.added))
    }
  }

  for total in 0..=context {
    for left in reverse 0..=total {
      (start, end) = (starts.get(left) else continue, ends.get(total - left) else continue)
      words = "{line[start..one.start]}{one.added}{line[one.end()..end]}"
      add_form(edit found, line, start, end, :substitute(unicode.trim(words)))
    }
  }

  found
}

// Roughly how hard an instruction is to follow, in characters read.
pub fn effort(given: Instruction, gist: edits.Gist) -> Int {
  length = wording.of(given).char_count()
  :amend_words(amendment) = given else return length - 10
  counting = if amendment.which is :counted(ordinals) { 3 * ordinals.sum() } else { 0 }
  indirectness = match amendment.change {
    :substitute(_) if gist.removed.is_empty() or gist.added.is_empty() => 25
    :insert(:before, _) => 8
    else => 0
  }

  // Little words such as "to the" are hard to spot, even where they're unique.
  is_faint =
    amendment.change is :insert(_, _) and amendment.quoted.words().all(word => word.size < 4)
  length
    + counting
    + indirectness
    + (if is_faint { 25 } else { 0 })
    + 2 * amendment.scope.citations().size
}

fn add_form(edit found: List<PlacedForm>, line: Str, start: Size, end: Size, change: Change) {
  (spaces, _) = unicode.split_prefix_where(line[start..end], char => char.is_space())
  quoted = unicode.trim(line[start..end])

  // A punctuation mark is too easily overlooked to mark a place by itself.
  if change is :insert(_, _) and not quotation.has_word(quoted) { return }
  if quotation.is_quotable(quoted) {
    found.push(PlacedForm { form: Form { quoted, change }, at: start + spaces.size })
  }
}

// Returns how to pick out just these occurrences of the quoted words, if a reader can count them.
fn selection(text: Regulation, scope: Scope, quoted: Str, line: Size, starts: [Size]) -> Which? {
  all = scope.occurrences(text, quoted) catch e {
    match e {
      instruction.Refusal(_) => return none
      regulation.CitationError(_) => panic("a fresh citation finds its paragraph")
    }
  }

  var ordinals = List<Size>()
  for at in starts {
    ordinals.push(try all.find(instruction.Place { line, at }) + 1)
  }

  if ordinals.size < all.size { return :counted(ordinals) }
  if all.size == 1 { :only } else { :wherever }
}

fn verb(change: Change) -> Verb {
  match change {
    :substitute(_) => :substitute
    :omit => :omit
    :insert(side, _) => :insert(side)
  }
}
