// What the command refuses, and what it says.
import server/scenarios { run_command }
import ../main { refused, with_tool }

test "search refuses options that make no sense" with scenarios {
  (options, message) = each(
    ("--min-radius 8", "--min-radius is above --max-radius"),
    ("--max-radius 40.001", "--max-radius: must be above 0 and at most 40 meters"),
    ("--tolerance 0", "--tolerance: must be above 0 and at most 5 meters"),
    ("--tolerance 2.5", "--tolerance must be below --min-radius"),
    ("--min-holes 3", "--min-holes: must be at least 4, since any three holes lie on a circle"),
    ("--proposals 0", "--proposals must be at least 1"),
    ("--alike depth", "--alike needs --spread"),
    ("--same id --spread 0", "--spread needs --alike"),
    ("--alike x --spread -0.001", "--spread: must be 0 or more"),
  )

  with_tool(() => {
    expect run_command("search hut.csv {options}") == refused("{message} (see --help)")
  })
}

test "only search takes --centimeters, and with no value" with scenarios {
  with_tool(() => {
    expect run_command("search --help").stdout.contains("--centimeters")
    for command in ["sample --centimeters", "search hut.csv --centimeters=2"] {
      answer = run_command(command)
      expect answer.exit_code == 2
        and answer.stdout == ""
        and answer.stderr.contains("--centimeters")
    }
  })
}

test "search refuses input that it can't read" with scenarios {
  with_tool(() => {
    expect run_command("search gone.csv") == refused("\"gone.csv\": no such file or folder")
    expect run_command("search -", input: [0xff]) == refused("the site isn't UTF-8 text")
    expect run_command("search -", input: "x,y\n1,two")
      == refused("line 2: y isn't a number of meters between -1e9 and 1e9")
  })
}

test "search refuses columns that it can't use" with scenarios {
  input = "id,x,y,depth\na,0,0,0.3\nb,1,0,deep\n"
  with_tool(() => {
    expect run_command("search - --alike depth --spread 0.1", input: input)
      == refused("line 3: depth isn't a number between -1e9 and 1e9")
    expect run_command("search - --same phase", input: input)
      == refused("line 1: the header has no column named phase")
  })
}

test "ditto marks are refused, so that they can't swallow rows" with scenarios {
  input = """
    id,x,y,fill
    p1,11.4,24.8,silt
    p2,13,24,"
    p3,14,23,clay
    p4,14.8,21.4,clay
    p5,14.8,18.6,"
    p6,14,17,silt
    p7,13,16,clay
    p8,11.4,15.2,silt
    p9,8.6,15.2,clay
    p10,7,16,silt
    """
  with_tool(() => {
    expect run_command("search -", input: input)
      == refused("line 3: a quote isn't closed on this line. Is it a ditto mark?")
  })
}

test "a mistake that comes before a ditto mark is the one that's reported" with scenarios {
  input = """
    id,x,y,fill
    p1,11.4,24.8,silt
    p1,13,24,clay
    p3,14,23,"
    p4,14.8,21.4,"
    """
  with_tool(() => {
    expect run_command("search -", input: input) == refused("line 3: line 2 has the same id")
  })
}

test "sample refuses a site that can't hold its rings" with scenarios {
  with_tool(() => {
    expect run_command("sample --holes 5")
      == refused("--holes is too few for the posts of that many rings")
    narrow = run_command("sample --width 14.999")
    expect narrow.exit_code == 2 and narrow.stderr.contains("--width must be from 15")
  })
}
