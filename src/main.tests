// Runs the real main on a simulated machine. The tests of each command and option are in commands/,
// and use these helpers.
import random
import server/scenarios { CommandResult, run_command, write_file }
import ./helpers { from_sample, grid_lines, open_o, plain_o, ring_lines, sample, solid_row }

const rings = "em 10\nletter o tight\n###\n#.#\n###\nletter o open\n####\n#..#\n#..#\n####\n"

// Plays a scene on a machine that has the files "letters", "rings" and "bad".
pub fn with_tool(scene: fn()) {
  files: [(Str, [u8])] = [
    ("letters", sample),
    ("rings", rings),
    ("bad", "em 8\nletter a b\n##\n#\n"),
  ]
  scenarios.run(main, autostart: false, files: files, scene)
}

pub fn refused(message: Str) -> CommandResult {
  CommandResult { exit_code: 2, stderr: "inkspread: {message}\n" }
}

// Returns the lines with one space between words, which takes the padding out of a table.
pub fn unpadded_lines(output: Str) -> List<Text> {
  output.lines().map(line => line.words().list().join(" "))
}

// Runs a command, with `file` saved under the name "font", and checks all that it prints.
pub fn expect_output(file: [u8], command: Str, expected: Str) {
  with_tool(() => {
    write_file("font", file)
    expect run_command(command) == CommandResult { stdout: expected }
  })
}

test "a file that's missing or wrong is refused" with scenarios {
  with_tool(() => {
    expect run_command("count x") == refused("x: no such file or folder")
    expect run_command("count bad")
      == refused("bad:4: this row isn't as wide as the first row of its grid")
  })
}

fn square(heading: Str) -> Text { grid_lines(heading, [(4, "####")]) }
fn chipped(heading: Str) -> Text { grid_lines(heading, [(3, "####"), (1, "###.")]) }
const small_o = grid_lines("o plain", [(2, "######"), (2, "##..##"), (2, "######")])

test "a preferred name matches in either spelling, and may be a letter's only variant"
    with scenarios {
  drawings: List<Text> = [square("i plain"), chipped("i pequeña"), square("l pequeña"), small_o]
  expected = """
    Test papers: coated 1 to 2, book 1 to 2, newsprint 1 to 2

    == i: against plain ==
    variant  changed  stock      wins  ties  losses  was    now    verdict
    pequeña        1  coated        0     2       0  10 pt  10 pt  both pass
    pequeña        1  book          0     2       0  10 pt  10 pt  both pass
    pequeña        1  newsprint     0     2       0  10 pt  10 pt  both pass

    == Choices ==
    letter  choice   survives to
    i       pequeña  10 pt
    l       pequeña  10 pt
    The font survives to 10 pt.

    """
  expect_output(
    "em 10\n{drawings.join("")}",
    "compare font --letter l --letter i --sheets 2 --sizes 12,10 --prefer pequen\u{303}a",
    expected,
  )
}

test "a preferred name that no requested letter has is refused, by compare alone" with scenarios {
  with_tool(() => {
    write_file("font", "em 10\n{square("i plain")}{chipped("i notched")}{small_o}")
    expect run_command("compare font --letter o --prefer notched")
      == refused("no requested letter has a variant notched")
    expect run_command("compare font --prefer Notched")
      == refused("no requested letter has a variant Notched")
    expect run_command("compare font --base notched --prefer plain")
      == refused("o has no variant notched")
    expect run_command("rank font --prefer notched").exit_code == 2
    expect run_command("compare --help").stdout.contains("--prefer NAME")
  })
}

test "the letters that lack the style are named, and open gaps follow the choices" with scenarios {
  notched = grid_lines("n notched", [(2, "####"), (2, "#..#")])
  expected = """
    Test papers: coated 1 to 5

    == n: against plain ==
    variant  changed  stock   wins  ties  losses  was    now    verdict
    notched        4  coated     0     5       0  12 pt  12 pt  both pass

    == Choices ==
    letter  choice   survives to
    n       notched  12 pt
    i       plain    12 pt
    The font survives to 12 pt.
    notched is not used in i.
    Open gaps are untested in n.

    """
  expect_output(
    "em 10\n{square("n plain")}{notched}{square("i plain")}",
    "compare font --stock coated --sheets 5 --sizes 12 --prefer notched",
    expected,
  )
}

// Returns the report from its table of choices on, and checks that --prefer changes nothing above.
fn choices_preferring(name: Str, request: Str) -> Text {
  (usual, _) = run_command("compare {request}").stdout.cut_text("== Choices ==\n")
  preferring = run_command("compare {request} --prefer {name}")
  (above, choices) = preferring.stdout.cut_text("== Choices ==\n")
  expect preferring.exit_code == 0 and preferring.stderr == "" and above == usual
  choices else panic("the report ends with the choices")
}

test "a preferred variant that hurts or isn't compared leaves the usual choice" with scenarios {
  wall: (Size, Str) = (4, solid_row)
  (drawing, reason) = each(
    (grid_lines("o año", [wall, (2, "####..####"), wall]), " hurts\n"),
    ("em 61\n" + open_o.replace("open", "año"), "different em.\n"),
    (grid_lines("o año", [(10, solid_row)]), "different counts.\n"),
    (open_o.replace("open", "año").replace("#..", "#.+"), "different marks.\n"),
  )
  expected = """
    letter  choice  survives to
    o       open    4 pt
    The font survives to 4 pt, held back by o.
    año is not used in o.

    """
  with_tool(() => {
    write_file("font", "em 60\n{plain_o}{open_o}{drawing}")
    request = "font --stock book --sheets 5 --sizes 9,6,4,3"
    expect run_command("compare {request}").stdout.contains(reason)
    expect choices_preferring("an\u{303}o", request) == expected

    // As the base, it replaces nothing, and so it's kept.
    expect choices_preferring("año", "{request} --base año").contains("\no       año ")
  })
}

const ten_sheets = "--stock newsprint --sheets 10 --sizes 6,5.5,5,4.5,4"
const m_against_plain = """
  Test papers: newsprint 1 to 10

  == m: against plain ==
  variant  changed  stock      wins  ties  losses  was     now     verdict
  notched       12  newsprint     9     1       0  5.5 pt  4.5 pt  helps
  deep          24  newsprint     9     1       0  5.5 pt  4.5 pt  helps
  """

test "a preferred variant is chosen though it doesn't help, or another does better" with scenarios {
  expected = """
    {m_against_plain}

    == e: against plain ==
    variant  changed  stock      wins  ties  losses  was     now     verdict
    notched        6  newsprint     0    10       0  4.5 pt  4.5 pt  unclear
    deep          18  newsprint     1     8       1  4.5 pt  4.5 pt  unclear

    == Choices ==
    letter  choice   survives to
    e       notched  5.5 pt
    m       notched  5 pt
    The font survives to 5.5 pt, held back by e.

    """
  file = "em 40\n{from_sample("m")}{from_sample("e")}"
  expect_output(file, "compare font {ten_sheets} --prefer notched", expected)
}

test "a preferred base is kept, though other variants help" with scenarios {
  expected = """
    {m_against_plain}

    == Choices ==
    letter  choice  survives to
    m       plain   5.5 pt
    The font survives to 5.5 pt, held back by m.

    """
  expect_output("em 40\n{from_sample("m")}", "compare font {ten_sheets} --prefer plain", expected)
}

test "letters without the preferred variant get their usual choice, and are named in order"
    with scenarios {
  expected = """
    {m_against_plain}

    == ñ: against plain ==
    variant  changed  stock      wins  ties  losses  was     now   verdict
    deep          14  newsprint    10     0       0  5.5 pt  4 pt  helps

    == Choices ==
    letter  choice   survives to
    m       notched  5 pt
    ñ       deep     4.5 pt
    o       plain    4 pt
    n       plain    4 pt
    The font survives to 5 pt, held back by m.
    notched is not used in o, ñ, n.
    Open gaps are untested in n.

    """
  drawings: List<Text> = [
    "em 10\n{small_o}",
    "em 40\n{from_sample("m")}{from_sample("ñ plain")}{from_sample("ñ deep")}",
    "em 10\n" + grid_lines("n plain", [(2, "######"), (4, "##..##")]),
  ]
  expect_output(drawings.join(""), "compare font {ten_sheets} --prefer notched", expected)
}

test "a preferred variant replaces a named base" with scenarios {
  expected = """
    Test papers: newsprint 1 to 10

    == m: against notched ==
    variant  changed  stock      wins  ties  losses  was     now     verdict
    plain         12  newsprint     0     1       9  4.5 pt  5.5 pt  hurts
    deep          12  newsprint     3     7       0  4.5 pt  4.5 pt  unclear

    == Choices ==
    letter  choice  survives to
    m       deep    5 pt
    The font survives to 5 pt, held back by m.

    """
  command = "compare font {ten_sheets} --base notched --prefer deep"
  expect_output("em 40\n{from_sample("m")}", command, expected)
}

// The plain version of compare below works from what rank prints, and counts the sizes survived.
const model_sizes = ["4", "3", "2", "1.5"]
const model_sheets = 6

fn size_after(survived: Int) -> Text {
  if survived == 0 { "no size" } else { "{model_sizes[survived - 1]} pt" }
}

fn survived_in(ranking: Str, variant: Str) -> Int {
  rows = ranking.lines().map(line => line.words().list())
  row = rows.first_where(words => words.size > 2 and words[1] == variant) else panic("it's ranked")
  model_sizes.find(row[2]).map(position => position + 1) else 0
}

fn survived_on_half(sheets: [Int]) -> Int {
  var most = 0
  while 2 * sheets.count(survived => survived > most) >= sheets.size { most += 1 }
  most
}

// Returns the verdict, and the words of its row from the wins on.
fn plain_row(base: [Int], variant: [Int]) -> (Text, Text) {
  leads = List.filled_by(base.size, sheet => variant[sheet] - base[sheet])
  (wins, ties, losses) =
    (leads.count(n => n > 0), leads.count(n => n == 0), leads.count(n => n < 0))
  var verdict = "unclear"
  if (base + variant).all(survived => survived == model_sizes.size) { verdict = "both pass" }
  if (wins - losses).pow(2) > 4 * (wins + losses) {
    verdict = if wins > losses { "helps" } else { "hurts" }
  }

  (was, now) = (size_after(survived_on_half(base)), size_after(survived_on_half(variant)))
  (verdict, "{wins} {ties} {losses} {was} {now} {verdict}")
}

fn is_ring_ink(width: Int, x: Int, y: Int) -> Bool {
  max(x, y) < width + 4 and (min(x, y) < 2 or max(x, y) >= width + 2)
}

fn plain_changes(a: Int, b: Int) -> Int {
  List
    .filled_by(144, at => is_ring_ink(a, at % 12, at / 12) != is_ring_ink(b, at % 12, at / 12))
    .count(differs => differs)
}

// Returns the letter's row among the choices, and the line on the font's size.
fn plain_ending(choice: Str, survived: [List<Int>]) -> List<Text> {
  least = survived.flat_map(sheets => copy sheets).min() else panic("there are sheets")
  blame = if least == model_sizes.size { "" } else { ", held back by o" }
  ["o {choice} {size_after(least)}", "The font survives to {size_after(least)}{blame}."]
}

test "compare agrees with a plain version that ranks on one paper at a time" with scenarios {
  set_time_limit(120s)
  seed = each(0..8)
  var rng = random.new(seed)
  names = ["a", "b", "c"]
  widths = names.map(_ => Size(rng.between(2, 7)))
  base = rng.below(names.size)
  stocks = [["coated", "book"], ["coated", "newsprint"], ["book", "newsprint"]][rng.below(3)]
  request = "rings --sizes {model_sizes.join(",")}"
  papers = "--stock {stocks[1]} --stock {stocks[0]} --seed {seed} --sheets {model_sheets}"
  with_tool(() => {
    write_file(
      "rings",
      "em 20\n" + List.filled_by(3, i => ring_lines(names[i], widths[i])).join(""),
    )
    rankings = stocks.map(stock => List.filled_by(model_sheets, sheet => {
      run_command(
        "rank {request} --stock {stock} --seed {seed + sheet} --sheets 1 --no-pictures"
      ).stdout
    }))

    survived =
      names.map(name => rankings.map(sheets => sheets.map(text => survived_in(text, name))))
    var rows = List<Text>(), hurting = List<Int>(), choice = base, best = (-1, 0)
    for i, name in names {
      if i == base { continue }
      changed = plain_changes(widths[base], widths[i])
      var verdicts = List<Text>()
      for at, stock in stocks {
        (verdict, row) = plain_row(survived[base][at], survived[i][at])
        verdicts.push(verdict)
        rows.push("{name} {changed} {stock} {row}")
      }

      if verdicts.has("hurts") { hurting.push(i) }
      merit = (survived[i].sum(sheets => sheets.sum()), -changed)
      if verdicts.has("helps") and not verdicts.has("hurts") and merit > best {
        choice = i
        best = merit
      }
    }

    command = "compare {request} {papers} --base {names[base]}"
    lines = unpadded_lines(run_command(command).stdout)
    expect lines[4..8] == rows
    expect lines[11..] == plain_ending(names[choice], survived[choice])

    for i, name in names {
      ending = if hurting.has(i) {
        plain_ending(names[choice], survived[choice]) + ["{name} is not used in o."]
      } else {
        plain_ending(name, survived[i])
      }

      expect unpadded_lines(run_command("{command} --prefer {name}").stdout) == lines[..11] + ending
    }
  })
}
