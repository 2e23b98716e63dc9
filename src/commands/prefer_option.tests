// `compare --prefer`, which asks for one style in the whole font.
import server/scenarios { run_command, write_file }
import ../helpers { from_sample, grid_lines, open_o, plain_o, solid_row }
import ../main { expect_output, refused, with_tool }

fn square(heading: Str) -> Text { grid_lines(heading, [(4, "####")]) }
fn chipped(heading: Str) -> Text { grid_lines(heading, [(3, "####"), (1, "###.")]) }
const small_o = grid_lines("o plain", [(2, "######"), (2, "##..##"), (2, "######")])

const ten_sheets = "--stock newsprint --sheets 10 --sizes 6,5.5,5,4.5,4"

const m_against_plain = """
  Test papers: newsprint 1 to 10

  == m: against plain ==
  variant  changed  stock      wins  ties  losses  was     now     verdict
  notched       12  newsprint     9     1       0  5.5 pt  4.5 pt  helps
  deep          24  newsprint     9     1       0  5.5 pt  4.5 pt  helps
  """

// Returns the report from its table of choices on, and checks that --prefer changes nothing above.
fn choices_preferring(name: Str, request: Str) -> Text {
  (usual, _) = run_command("compare {request}").stdout.cut_text("== Choices ==\n")
  preferring = run_command("compare {request} --prefer {name}")
  (above, choices) = preferring.stdout.cut_text("== Choices ==\n")
  expect preferring.exit_code == 0 and preferring.stderr == "" and above == usual
  choices else panic("the report ends with the choices")
}

test "a preferred variant is chosen though it doesn't help, or another does better" with scenarios {
  expected = """
    {m_against_plain}

    == e: against plain ==
    variant  changed  stock      wins  ties  losses  was     now     verdict
    notched        6  newsprint     0    10       0  4.5 pt  4.5 pt  unclear
    deep          18  newsprint     1     8       1  4.5 pt  4.5 pt  unclear

    == Choices ==
    letter  choice   survives to
    e       notched  5.5 pt
    m       notched  5 pt
    The font survives to 5.5 pt, held back by e.

    """
  file = "em 40\n{from_sample("m")}{from_sample("e")}"
  expect_output(file, "compare font {ten_sheets} --prefer notched", expected)
}

test "a preferred base is kept, though other variants help" with scenarios {
  expected = """
    {m_against_plain}

    == Choices ==
    letter  choice  survives to
    m       plain   5.5 pt
    The font survives to 5.5 pt, held back by m.

    """
  expect_output("em 40\n{from_sample("m")}", "compare font {ten_sheets} --prefer plain", expected)
}

test "a preferred variant replaces a named base" with scenarios {
  expected = """
    Test papers: newsprint 1 to 10

    == m: against notched ==
    variant  changed  stock      wins  ties  losses  was     now     verdict
    plain         12  newsprint     0     1       9  4.5 pt  5.5 pt  hurts
    deep          12  newsprint     3     7       0  4.5 pt  4.5 pt  unclear

    == Choices ==
    letter  choice  survives to
    m       deep    5 pt
    The font survives to 5 pt, held back by m.

    """
  command = "compare font {ten_sheets} --base notched --prefer deep"
  expect_output("em 40\n{from_sample("m")}", command, expected)
}

test "a preferred variant that hurts or isn't compared leaves the usual choice" with scenarios {
  wall: (Size, Str) = (4, solid_row)
  (drawing, reason) = each(
    (grid_lines("o año", [wall, (2, "####..####"), wall]), " hurts\n"),
    ("em 61\n" + open_o.replace("open", "año"), "different em.\n"),
    (grid_lines("o año", [(10, solid_row)]), "different counts.\n"),
    (open_o.replace("open", "año").replace("#..", "#.+"), "different marks.\n"),
  )
  expected = """
    letter  choice  survives to
    o       open    4 pt
    The font survives to 4 pt, held back by o.
    año is not used in o.

    """
  with_tool(() => {
    write_file("font", "em 60\n{plain_o}{open_o}{drawing}")
    request = "font --stock book --sheets 5 --sizes 9,6,4,3"
    expect run_command("compare {request}").stdout.contains(reason)
    expect choices_preferring("an\u{303}o", request) == expected

    // As the base, it replaces nothing, and so it's kept.
    expect choices_preferring("año", "{request} --base año").contains("\no       año ")
  })
}

test "each letter takes the preferred variant, unless it hurts or isn't compared there"
    with scenarios {
  drawings: List<Text> = [
    "em 60\n{plain_o}{open_o}",
    grid_lines("o trap", [(4, solid_row), (2, "####..####"), (4, solid_row)]),
    open_o.replace("o open", "b plain"),
    grid_lines("b trap", [(10, solid_row)]),
    grid_lines("l plain", [(10, "###")]),
    grid_lines("l trap", [(9, "###"), (1, "##.")]),
  ]
  expected = """
    Test papers: book 1 to 5

    == o: against plain ==
    variant  changed  stock  wins  ties  losses  was   now      verdict
    open          20  book      5     0       0  6 pt  4 pt     helps
    trap          12  book      0     0       5  6 pt  no size  hurts

    == b: against plain ==
    trap is not compared: different counts.

    == l: against plain ==
    variant  changed  stock  wins  ties  losses  was   now   verdict
    trap           1  book      0     5       0  3 pt  3 pt  both pass

    == Choices ==
    letter  choice  survives to
    o       open    4 pt
    b       plain   4 pt
    l       trap    3 pt
    The font survives to 4 pt, held back by o, b.
    trap is not used in o, b.

    """
  expect_output(
    drawings.join(""),
    "compare font --stock book --sheets 5 --sizes 9,6,4,3 --prefer trap",
    expected,
  )
}

test "letters without the preferred variant get their usual choice, and are named in order"
    with scenarios {
  expected = """
    {m_against_plain}

    == ñ: against plain ==
    variant  changed  stock      wins  ties  losses  was     now   verdict
    deep          14  newsprint    10     0       0  5.5 pt  4 pt  helps

    == Choices ==
    letter  choice   survives to
    m       notched  5 pt
    ñ       deep     4.5 pt
    o       plain    4 pt
    n       plain    4 pt
    The font survives to 5 pt, held back by m.
    notched is not used in o, ñ, n.
    Open gaps are untested in n.

    """
  drawings: List<Text> = [
    "em 10\n{small_o}",
    "em 40\n{from_sample("m")}{from_sample("ñ plain")}{from_sample("ñ deep")}",
    "em 10\n" + grid_lines("n plain", [(2, "######"), (4, "##..##")]),
  ]
  expect_output(drawings.join(""), "compare font {ten_sheets} --prefer notched", expected)
}

test "the letters that lack the style are named, and open gaps follow the choices" with scenarios {
  notched = grid_lines("n notched", [(2, "####"), (2, "#..#")])
  expected = """
    Test papers: coated 1 to 5

    == n: against plain ==
    variant  changed  stock   wins  ties  losses  was    now    verdict
    notched        4  coated     0     5       0  12 pt  12 pt  both pass

    == Choices ==
    letter  choice   survives to
    n       notched  12 pt
    i       plain    12 pt
    The font survives to 12 pt.
    notched is not used in i.
    Open gaps are untested in n.

    """
  expect_output(
    "em 10\n{square("n plain")}{notched}{square("i plain")}",
    "compare font --stock coated --sheets 5 --sizes 12 --prefer notched",
    expected,
  )
}

test "a preferred name matches in either spelling, and may be a letter's only variant"
    with scenarios {
  drawings: List<Text> = [square("i plain"), chipped("i pequeña"), square("l pequeña"), small_o]
  expected = """
    Test papers: coated 1 to 2, book 1 to 2, newsprint 1 to 2

    == i: against plain ==
    variant  changed  stock      wins  ties  losses  was    now    verdict
    pequeña        1  coated        0     2       0  10 pt  10 pt  both pass
    pequeña        1  book          0     2       0  10 pt  10 pt  both pass
    pequeña        1  newsprint     0     2       0  10 pt  10 pt  both pass

    == Choices ==
    letter  choice   survives to
    i       pequeña  10 pt
    l       pequeña  10 pt
    The font survives to 10 pt.

    """
  expect_output(
    "em 10\n{drawings.join("")}",
    "compare font --letter l --letter i --sheets 2 --sizes 12,10 --prefer pequen\u{303}a",
    expected,
  )
}

test "a preferred name that no requested letter has is refused, by compare alone" with scenarios {
  with_tool(() => {
    write_file("font", "em 10\n{square("i plain")}{chipped("i notched")}{small_o}")
    expect run_command("compare font --letter o --prefer notched")
      == refused("no requested letter has a variant notched")
    expect run_command("compare font --prefer Notched")
      == refused("no requested letter has a variant Notched")
    expect run_command("compare font --base notched --prefer plain")
      == refused("o has no variant notched")
    expect run_command("rank font --prefer notched").exit_code == 2
    expect run_command("compare --help").stdout.contains("--prefer NAME")
  })
}
