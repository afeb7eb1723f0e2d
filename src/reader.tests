// Reads an instruction back from its English, to show that the words alone say all that it does.
import ./instruction { Amendment, Change, Extent, Instruction, Scope, Side, Which }
import ./regulation { Citation, Link, Name, Run }

type Reader { rest: Str }

pub fn read(english: Str) -> Instruction {
  parts = english.split_text("\n    ")
  var reader = Reader { rest: parts[0] }
  found = reader.instruction(parts[1..].map(line => Text(line)))
  reader.need(if parts.size > 1 { "—" } else { "." })
  expect reader.rest == ""
  found
}

fn Reader.eat(edit self, words: Str) -> Bool {
  @rest = @rest.strip_prefix(words) else return false
  true
}

fn Reader.need(edit self, words: Str) {
  if not @eat(words) { panic("expected {words} at {@rest}") }
}

fn Reader.instruction(edit self, lines: List<Text>) -> Instruction {
  if @eat("In ") { return @amendment(:paragraphs(@citations())) }
  if @eat("Throughout the regulation") {
    return @amendment(:all_except(if @eat(", except in ") { @citations() } else { [] }))
  }

  if @eat("At ") {
    (side, cited) = (@edge(), @citation())
    @need(", insert ")
    return :add_words(cited, side, @quotation())
  }

  if @eat("Add ") {
    words = @quotation()
    @need(" at ")
    side = @edge()
    return :add_words(@citation(), side, words)
  }

  if @eat("Renumber ") or @eat("Change the number of ") {
    cited = @citation()
    expect @eat(" as ") or @eat(" to ")
    if cited.name is not :schedule(_) { return :renumber(cited, @number()) }
    :schedule(number) = @citation().name else panic("a schedule stays one")
    return :renumber(cited, number)
  }

  if @eat("Omit ") or @eat("Delete ") {
    return if @run() is some(run) { :omit_run(run) } else { :replace(@extent(), []) }
  }

  if @eat("For ") or @eat("Replace ") {
    part = @extent()
    expect @eat(", substitute") or @eat(" with")
    return :replace(part, lines)
  }

  if @eat("Insert") or @eat("Add") { return :fill(lines) }
  (side, cited) = (@either("Before ", "After "), @citation())
  expect @eat(", insert") or @eat(", add")
  :insert(side, cited, lines)
}

fn Reader.amendment(edit self, scope: Scope) -> Instruction {
  @need(", ")
  var change: Change = :omit, target: (Text, Which) = ("", :only)
  if @eat("for ") or @eat("replace ") {
    target = @target()
    expect @eat(", substitute ") or @eat(", with ") or @eat(" with ")
    change = :substitute(@quotation())
  } else if @eat("omit ") or @eat("delete ") {
    target = @target()
  } else if @eat("add ") {
    words = @quotation()
    change = :insert(@either(" before ", " after "), words)
    target = @target()
  } else {
    side = @either("before ", "after ")
    target = @target()
    @need(", insert ")
    change = :insert(side, @quotation())
  }

  :amend_words(Amendment { scope, quoted: target.0, which: target.1, change })
}

fn Reader.target(edit self) -> (Text, Which) {
  if not @eat("the ") {
    quoted = @quotation()
    return (quoted, if @eat(", wherever it occurs") { :wherever } else { :only })
  }

  var ordinals = List<Size>()
  loop {
    ordinals.push(@ordinal() else panic("no ordinal at {@rest}"))
    if not (@eat(", ") or @eat(" and ")) { break }
  }

  @need(if ordinals.size > 1 { " occurrences of " } else { " occurrence of " })
  (@quotation(), :counted(ordinals))
}

fn Reader.either(edit self, before: Str, after: Str) -> Side {
  if @eat(before) { return :before }
  @need(after)
  :after
}

fn Reader.edge(edit self) -> Side { @either("the beginning of ", "the end of ") }

fn Reader.extent(edit self) -> Extent {
  if @eat("the number and opening words of ") or @eat("the opening words of ") {
    :opening(@citation())
  } else {
    :whole(@citation())
  }
}

fn Reader.run(edit self) -> Run? {
  are_schedules = @eat("Schedules ")
  if not (are_schedules or @eat("paragraphs ")) { return none }
  first = @number()
  link: Link = if @eat(" and ") { :pair } else { :range }
  if link is :range { @need(" to ") }
  last = @number()
  Run {
    first,
    link,
    last,
    among: if are_schedules { :schedules } else { :paragraphs(@within(" of ")) },
  }
}

fn Reader.citations(edit self) -> List<Citation> {
  is_bare = @eat("paragraphs ")
  var found = List<Citation>(), is_last = false
  loop {
    found.push(if is_bare { Citation { name: :number(@number()) } } else { @citation() })
    if is_last and is_bare {
      within = @within(" of ")
      return found.map(cited => Citation { ..cited, within })
    }

    if is_last { return found }
    is_last = @eat(" and ")
    if is_last { continue }
    if not (is_bare
        or [", paragraph", ", the", ", Schedule"].any(next => @rest.starts_with(next))) {
      return found
    }

    @need(", ")
  }
}

fn Reader.citation(edit self) -> Citation {
  (name, ordinal) = @name()
  Citation { name, ordinal, within: @within(if name is :number(_) { " of " } else { " in " }) }
}

fn Reader.within(edit self, preposition: Str) -> Box<Citation>? {
  if @eat(preposition) { Box.of(@citation()) } else { none }
}

fn Reader.name(edit self) -> (Name, Size?) {
  if @eat("paragraph ") { return (:number(@number()), none) }
  if @eat("Schedule ") { return (:schedule(@number()), none) }
  if @eat("the Schedule") { return (:schedule(""), none) }
  @need("the ")
  ordinal = @ordinal()
  _ = @eat(" ")
  if @eat("paragraph numbered ") { return (:number(@number()), ordinal) }
  if @eat("Schedule numbered ") { return (:schedule(@number()), ordinal) }
  if @eat("unnumbered Schedule") { return (:schedule(""), ordinal) }
  if @eat("definition of ") { return (:definition(@quotation()), ordinal) }
  if @eat("heading ") { return (:heading(@quotation()), ordinal) }
  @need("unnumbered paragraph")
  (:beginning(if @eat(" beginning ") { @quotation() } else { "" }), ordinal)
}

fn Reader.number(edit self) -> Text {
  found = Text(@rest.cut_in(ascii_set(" ,")).0.trim_suffix("."))
  @need(found)
  found
}

fn Reader.ordinal(edit self) -> Size? {
  names = "first second third fourth fifth sixth seventh eighth ninth tenth eleventh twelfth"
  for n, name in names.words().list() {
    if @eat(name) { return n + 1 }
  }

  digits = @rest.bytes.skip(0, ascii_set("0123456789"))
  n = try @rest[..digits].to_int()
  @rest = @rest[digits + 2..]
  n
}

fn Reader.quotation(edit self) -> Text {
  @need("“")
  var words = "", open = 1
  loop {
    char = @rest.next_char() else panic("the quotation doesn't end")
    if char == '“' { open += 1 }
    if char == '”' { open -= 1 }
    if open == 0 { return words }
    words.push_char(char)
  }
}
