import random { Rng }
import unicode
import ./samples { pick, random_schedule, sentences }

const pair = "limit 1\nAda starts with 7\nBob starts with 2\n"

// Every way to force a new line, from Unicode's Annex 14.
const line_ends: List<Text> = [
  "\n",
  "\r\n",
  "\r",
  "\u{b}",
  "\u{c}",
  "\u{85}",
  "\u{2028}",
  "\u{2029}",
]

const every_part = """
  # Lines may come in any order.
  Gödel crashes in round 2 reaching Ada,Bob, Ada

  Ada starts with 7  # A comment.
  Bob starts with -2
  Gödel starts with 0
  Bob crashes in round 1 reaching nobody
  limit 2
  """

fn complaint(text: Str) -> Text {
  _ = parse(text) catch mistake { return "{mistake}" }
  "accepted"
}

test "every part of the format is read" {
  text = each("", "\u{feff}") + every_part.replace("\n", each("\n", "\r\n"))
  members: List<Member> = [
    Member { name: "Ada", value: 7 },
    Member { name: "Bob", value: -2, crash: Crash { round: 1, reaches: Set() } },
    Member { name: "Gödel", value: 0, crash: Crash { round: 2, reaches: Set.of([0, 1]) } },
  ]
  expect parse(text) == Schedule { limit: 2, members }
}

// Any character that has the Unicode property.
fn char_with(edit rng: Rng, property: Str) -> Char {
  bounds = unicode.property_ranges(property) else panic("Unicode has the property")
  at = 2 * rng.below(bounds.size / 2)
  code = bounds[at] + rng.below(bounds[at + 1] - bounds[at] + 1)
  Char.of(u32(code)) else panic("the property has no surrogates")
}

// Another spelling that a reader can't tell from this one.
fn respelled(edit rng: Rng, name: Str) -> Text {
  var chars = pick(edit rng, [unicode.nfc(name), unicode.nfd(name)]).char_list()
  for _ in 0..rng.below(3) {
    invisible = char_with(edit rng, "Default_Ignorable_Code_Point")
    if not invisible.is_unsafe_to_print() { chars.insert(rng.below(chars.size + 1), invisible) }
  }

  chars.map(c => "{c}").join("")
}

// What a refusal has to add about the invisible characters in this part of its line.
fn hint(part: Str) -> Text {
  var codes = List<Text>()
  for c in part.chars {
    code = Int(c).to_radix(16, 4).upper_ascii()
    if unicode.is_default_ignorable(c) { codes.push_unique("U+{code}") }
  }

  if codes.is_empty() { return "" }
  noun = if codes.size == 1 { "an invisible character" } else { "invisible characters" }
  " (the line has {noun}: {codes.join(", ")})"
}

test "a schedule reads back as it was written, in any layout" (seed: u64) {
  var rng = random.new(seed)
  schedule = random_schedule(edit rng)
  var text = ""
  for sentence in sentences(edit rng, schedule) {
    if not text.is_empty() {
      gap = pick(edit rng, ["\n", "\n\n", "\n# limit 0\n"])
      text += gap.replace("\n", pick(edit rng, line_ends))
    }

    text += pick(edit rng, ["", "  ", "\t"])
    space = char_with(edit rng, "Space_Separator")
    text += sentence.replace(" ", pick(edit rng, [" ", "   ", "\t", "{space}", "{space} "]))
    text += pick(edit rng, ["", " ", ",", "#Ada", " # Ada # Adam"])
  }

  expect parse(text) == schedule
}

test "a crash finds its nodes in any spelling, and they keep their own" (seed: u64) {
  var rng = random.new(seed)
  var schedule = random_schedule(edit rng)
  crashes = sentences(edit rng, schedule).filter(line => line.contains(" crashes in "))
  for edit member in schedule.members { member.name = respelled(edit rng, member.name) }
  others = sentences(edit rng, schedule).filter(line => not line.contains(" crashes in "))

  // The first line is left blank, since U+FEFF there would be a byte order mark.
  expect parse("\n" + (crashes + others).join("\n")) == schedule
}

test "a byte order mark isn't part of the first name" {
  expect parse("\u{feff}Ada starts with 1\nlimit 0").members[0].name == "Ada"
}

test "no spelling lets a node pass for another, or for no node at all" (seed: u64) {
  var rng = random.new(seed)
  schedule = random_schedule(edit rng)
  lines = sentences(edit rng, schedule)
  text = lines.join("\n")
  for member in schedule.members {
    twin = respelled(edit rng, member.name)
    expect complaint("{text}\n{twin} starts with 0")
      == "line {lines.size + 1}: {twin} starts twice{hint(twin)}"
  }

  name = respelled(edit rng, pick(edit rng, ["nobody", "-", "\u{200b}"]))
  expect complaint(pair + "{name} starts with 0")
    == "line 4: a node can't be called '{name}'{hint(name)}"
}

test "two nodes can't have one name in different spellings" {
  twin = each("Gödel\u{200b}", "\u{feff}Gödel", "Gödel\u{a0}", "Go\u{308}del")
  expect complaint("limit 0\nGödel starts with 1\n{twin} starts with 2")
    == "line 3: {twin.trim_suffix("\u{a0}")} starts twice{hint(twin)}"
}

test "a name can't look like nobody, a dash or a blank" {
  name = each("nobody\u{200b}", "-\u{ad}", "\u{200b}")
  expect complaint(pair + "{name} starts with 1")
    == "line 4: a node can't be called '{name}'{hint(name)}"
}

test "a schedule needs nodes, and a limit that leaves a survivor" {
  expect parse("") fails :no_nodes
  expect parse("Ada starts with 7") fails :no_limit
  expect complaint(pair.replace("limit 1", each("limit 2", "limit -1")))
    == "line 1: the limit must be from 0 to 1, so that a node is left to decide"
}

test "a mistake is reported with its line" {
  (line, reason) = each(
    ("limit 1", "the limit is given twice"),
    ("limit", "expected a line such as 'limit 2'"),
    ("Cy has 3", "expected a line such as 'Ada starts with 7'"),
    ("Ada starts with 1", "Ada starts twice"),
    ("nobody starts with 1", "a node can't be called 'nobody'"),
    ("- starts with 1", "a node can't be called '-'"),
    ("\u{1b}[0m starts with 1", "a node can't be called '\u{1b}[0m'"),
    ("Cy starts with 1.5", "'1.5' isn't a whole number that fits 64 bits"),
    (
      "Cy starts with 9223372036854775808",
      "'9223372036854775808' isn't a whole number that fits 64 bits",
    ),
    ("Cy starts with 1,000", "expected a line such as 'Ada starts with 7'"),
    ("limit 1 2", "expected a line such as 'limit 2'"),
    ("ada crashes in round 1 reaching Bob", "no node is called 'ada'"),
    ("Ada crashes in round 1 reaching nobody, Bob", "no node is called 'nobody'"),
    ("Ada crashes in round -1 reaching Bob", "rounds start at 1"),
    ("Ada crashes in round 0 reaching Bob", "rounds start at 1"),
    ("Cy crashes in round 1 reaching Bob", "no node is called 'Cy'"),
    ("Ada crashes in round 1 reaching Bob, nobody", "no node is called 'nobody'"),
  )
  expect complaint(pair + line) == "line 4: {reason}"
}

test "any refusal names its own line's invisible characters, and no others" (seed: u64) {
  var rng = random.new(seed)
  wrong_lines: List<Text> = [
    "limit 1",
    "Cy has 3",
    "Ada starts with 1",
    "nobody starts with 1",
    "Cy starts with 1.5",
    "Ada crashes in round 0 reaching Bob",
    "Cy crashes in round 1 reaching Bob",
    "Ada crashes in round 1 reaching Bob, Cy",
    "Bob crashes in round 2 reaching Ada",
  ]
  for wrong_line in wrong_lines {
    // Half go into the first word, where they don't hide the mistake that the line already has.
    var chars = wrong_line.char_list()
    for _ in 0..rng.below(4) {
      invisible = [char_with(edit rng, "Default_Ignorable_Code_Point"), '\u{feff}', '\u{e0001}']
      at = rng.below(pick(edit rng, [3, chars.size + 1]))
      chars.insert(at, pick(edit rng, invisible))
    }

    line = chars.map(c => "{c}").join("")
    text = "\u{feff}{pair}Bob\u{2060} crashes in round 1 reaching Ada\n"
      + "{line}# pasted\u{2061}\nDee\u{2062} starts with 4"
    message = complaint(text.replace("\n", pick(edit rng, line_ends)))
    reason = message.strip_suffix(hint(line))
    expect reason is some(rest) and rest.starts_with("line 5: ") and not rest.contains("U+")
  }
}

test "only the byte order mark that begins the file goes unnamed" {
  reason = "line 1: expected a line such as 'Ada starts with 7'"
  expect complaint("\u{feff}Ada") == reason
  expect complaint("\u{feff}\u{feff}Ada")
    == "{reason} (the line has an invisible character: U+FEFF)"
}

test "blank lines and comments count towards a mistake's line" {
  expect complaint("\n# A comment.\r\n\r\n" + pair + "limit 1")
    == "line 7: the limit is given twice"
}

test "each kind of line end counts as one line" {
  text = "\n# A comment.\n" + pair + "limit 1"
  expect complaint(text.replace("\n", each(line_ends))) == "line 6: the limit is given twice"
}

test "a comment doesn't swallow the crash on the next line" {
  crash = "Bob crashes in round 1 reaching nobody"
  expect parse(pair + "# Now Bob." + each("\r", "\u{2028}") + crash) == parse(pair + crash)
}

test "a crash has to say whom it reaches" {
  expect complaint(pair + "Ada crashes in round 1" + each("", " reaching"))
    == "line 4: expected a line such as 'Bob crashes in round 1 reaching Ada, Cy'"
      + " or '... reaching nobody'"
}

test "a node crashes only once" {
  expect complaint(pair + "Ada crashes in round 1 reaching Bob\n".repeat(2))
    == "line 5: Ada crashes twice"
}

test "damaged text is read or refused, with no panic" (position: u16, new_byte: u8?) {
  var bytes = copy every_part.bytes
  index = Int(position) % bytes.size
  if new_byte is some(byte) { bytes[index] = byte } else { bytes.truncate(index) }
  expect not complaint(bytes.utf8_lossy()).is_empty()
}
