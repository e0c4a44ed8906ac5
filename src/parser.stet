// Reads a schedule from its text. README.md describes the format.
import unicode
import ./node { NodeId }
import ./schedule { Crash, Member, Round, Schedule }

// A name as a reader sees it. Names are compared only in this form, and printed as they're written.
type Look = distinct Text

fn look_of(name: Str) -> Look {
  var visible = ""
  for c in name.chars {
    if not is_invisible(c) { visible.push_char(c) }
  }

  Look(unicode.nfc(visible))
}

fn is_invisible(c: Char) -> Bool { unicode.is_default_ignorable(c) }

// The statement is what comes before any comment, with spaces for its commas.
pub type Line { number: Int, statement: Text }

pub type Mistake = no_nodes | no_limit | on_line(Line, Text)

Mistake is Shown {
  fn text(self) -> Text {
    match self {
      :no_nodes => "there are no nodes: add a line such as 'Ada starts with 7'"
      :no_limit => "there is no crash limit: add a line such as 'limit 2'"
      :on_line(line, reason) => "line {line.number}: {reason}{line.note_on_invisibles()}"
    }
  }
}

// Names each different invisible character, since the user can't see them to mend them.
fn Line.note_on_invisibles(self) -> Text {
  var found = Set<Char>()
  for c in @statement.chars {
    if is_invisible(c) { found.add(c) }
  }

  codes = found.map(c => "U+{Int(c).hex(4).upper_ascii()}").join(", ")
  match found.size {
    0 => ""
    1 => " (the line has an invisible character: {codes})"
    else => " (the line has invisible characters: {codes})"
  }
}

// What the lines have said so far. They may come in any order, so the limit and the crashes are
// checked only when all the nodes are known.
type Draft {
  limit: LimitLine? = none,
  members: List<Member> = [],
  ids: Map<Look, NodeId> = Map(),
  crashes: List<CrashLine> = [],
}
  claim every look, id in @ids {
    0 <= id < @members.size and look_of(@members[id].name) == look
  }
  claim every id, member in @members {
    @ids.get(look_of(member.name)) == id and member.crash is none
  }

type LimitLine { line: Line, count: Int }
type CrashLine { line: Line, name: Text, round: Round, listeners: List<Text> }

pub fn parse(text: Str) -> Schedule {
  var draft = Draft {}
  plain = text.trim_prefix("\u{feff}").replace("\r\n", "\n")
  for index, written in unicode.split_where(plain, is_line_end) {
    (statement, _) = written.cut('#')
    line = Line { number: index + 1, statement: statement.replace(",", " ") }
    draft.add_line(line, unicode.words(line.statement))
  }

  draft.finish()
}

fn is_line_end(c: Char) -> Bool {
  c is '\n' | '\r' | '\u{b}' | '\u{c}' | '\u{85}' | '\u{2028}' | '\u{2029}'
}

fn Draft.add_line(edit self, line: Line, words: [Str]) {
  match words {
    [] => {}
    ["limit", count] => {
      if @limit is not none { fail Mistake.on_line(line, "the limit is given twice") }
      @limit = LimitLine { line, count: number(line, count) }
    }
    [name, "starts", "with", value] => {
      if not is_name(name) {
        fail Mistake.on_line(line, "a node can't be called '{name}'")
      }

      look = look_of(name)
      if @ids.has(look) { fail Mistake.on_line(line, "{name} starts twice") }
      @members.push(Member { name, value: number(line, value) })
      @ids[look] = @members.size - 1
    }
    [name, "crashes", "in", "round", digits, "reaching", _, ..] => {
      round = Round.of(number(line, digits)) else fail Mistake.on_line(line, "rounds start at 1")
      var listeners: List<Text> = words[6..].map(word => "{word}")
      if words[6..] is ["nobody"] { listeners.clear() }
      @crashes.push(CrashLine { line, name, round, listeners })
    }
    else => fail Mistake.on_line(line, "expected a line such as {example_like(words)}")
  }
}

fn example_like(words: [Str]) -> Text {
  match words {
    [_, "crashes", ..] => "'Bob crashes in round 1 reaching Ada, Cy' or '... reaching nobody'"
    ["limit", ..] => "'limit 2'"
    else => "'Ada starts with 7'"
  }
}

fn is_name(word: Str) -> Bool {
  look = look_of(word)
  look != "nobody"
    and look != "-"
    and look != ""
    and not word.chars.any(c => c.is_unsafe_to_print())
}

fn number(line: Line, word: Str) -> Int {
  word.to_int() else fail Mistake.on_line(line, "'{word}' isn't a whole number that fits 64 bits")
}

// The member crashes as the line says: in that round, and reaching just the nodes that it names.
spec fn CrashLine.describes(self, member: Member, members: [Member]) -> Bool {
  look_of(member.name) == look_of(@name)
    and member.crash is some(crash)
    and crash.round == @round
    and every id in 0..members.size {
      crash.reaches.has(id) == any name in @listeners { look_of(name) == look_of(members[id].name) }
    }
}

spec fn crash_as_written(members: [Member], lines: [CrashLine], named: [Member]) -> Bool {
  (every line in lines {
    any member in members { line.describes(member, named) }
  })
    and every member in members {
      member.crash is none or any line in lines { line.describes(member, named) }
    }
}

fn Draft.finish(self) -> Schedule {
  // The limit, the names and the values are as they were read.
  claim if succeeds {
    @limit?.count == result.limit
      and result.members.size == @members.size
      and every id, member in result.members {
        member.name == @members[id].name and member.value == @members[id].value
      }
  }

  // No crash is lost, changed, given to the wrong node or made up.
  claim if succeeds { crash_as_written(result.members, @crashes, @members) }

  if @members.is_empty() { fail Mistake.no_nodes }
  limit = @limit else fail Mistake.no_limit
  if not (0 <= limit.count < @members.size) {
    reason = "the limit must be from 0 to {@members.size - 1}, so that a node is left to decide"
    fail Mistake.on_line(limit.line, reason)
  }

  var members = @members
  for done, crash in @crashes {
    invariant every id, member in members {
      member.name == @members[id].name and member.value == @members[id].value
    }

    invariant crash_as_written(members, @crashes[..done], @members)

    edit member = members[@id_of(crash.line, crash.name)]
    if member.crash is not none {
      fail Mistake.on_line(crash.line, "{crash.name} crashes twice")
    }

    reaches = Set.of(crash.listeners.map(name => @id_of(crash.line, name)))
    member.crash = Crash { round: crash.round, reaches }
  }

  Schedule { limit: limit.count, members }
}

fn Draft.id_of(self, line: Line, name: Str) -> NodeId {
  claim if succeeds {
    0 <= result < @members.size and look_of(@members[result].name) == look_of(name)
  }

  @ids.get(look_of(name)) else fail Mistake.on_line(line, "no node is called '{name}'")
}
