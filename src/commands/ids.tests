// How the report prints the holes' ids.
import random
import server/scenarios { run_command }
import ../main { with_tool }
import ./sites

test "an id can't send control codes to the terminal" with scenarios {
  with_tool(() => {
    report =
      run_command("search - --proposals 100", input: sites.hut.replace("west", "w\u{1b}[2J")).stdout
    expect report.contains(`sw, "w\u{1b}[2J", nw`)
  })
}

test "an id can't be mistaken for that of a hole that's off the rim" with scenarios {
  (written, printed) = each((`"sw, stray"`, `"sw, stray"`), ("stray\u{200e}", `"stray\u{200e}"`))
  with_tool(() => {
    report = run_command("search - --proposals 100", input: sites.hut.replace("sw", written)).stdout
    expect report.ends_with("   1  north, ne, se, {printed}, west, nw\n")
  })
}

// Reads a list of ids as README.md describes it.
fn read_ids(list: Str) -> List<Text> {
  var ids = List<Text>(), rest = list
  loop {
    var id = ""
    if rest.strip_prefix("\"") is some(inside) {
      rest = inside
      while not rest.starts_with("\"") {
        if rest.strip_prefix(`\u{`) is some(escape) {
          (digits, some(after)) = escape.cut('}') else panic("it's closed")
          code = digits.parse_digits(16) else panic("it's hexadecimal")
          id.push_char(Char.of(u32(code)) else panic("it's a character"))
          rest = after
        } else {
          if rest.starts_with("\\") { rest = rest[1..] }
          character = rest.char_list()[0]
          id.push_char(character)
          rest = rest[character.utf8_size()..]
        }
      }

      rest = rest[1..]
    } else {
      id.add(rest.cut(',').0)
      rest = rest[id.size..]
    }

    ids.push(id)
    if rest.is_empty() { return ids }
    rest = rest.strip_prefix(", ") else panic("a comma follows an id")
  }
}

const awkward =
  ", \"\\u0\n\r\t\u{1b}\u{7f}\u{85}\u{a0}\u{61c}\u{200e}\u{202e}\u{2028}\u{fffd}\u{10fe80}ü柱"

test "the printed ids read back as those in the file" (seed: u64, anything: Text) with scenarios {
  var rng = random.new(seed)
  characters = awkward.char_list()
  posts = ["100,205", "104,203", "103,196", "97,196", "95,200", "96,203"]  // clockwise
  var file = "x,y,id\n", ids = List<Text>()
  for index, post in posts {
    var id = "{index}"
    for _ in 0..rng.below(4) { id.insert(0, "{rng.choice(characters) else 'a'}") }
    id.add(if index == 3 { anything } else { "" })
    for _ in 0..rng.below(3) { id.push_char(rng.choice(characters) else 'a') }

    // The space is trimmed off. Without it, an id could be refused as a ditto mark.
    file.add("{post},\" {id.replace("\"", "\"\"")}\"\n")
    ids.push(id.trim())
  }

  with_tool(() => {
    report = run_command("search - --proposals 60", input: file).stdout
    list = report.cut_text("north:\n   1  ").1?.strip_suffix("\n") else panic("it's a house")
    expect read_ids(list) == ids
    expect not list.char_list().any(character => character.is_unsafe_to_print())
  })
}
