// A plain version of `compare`, which works from what `rank` prints and counts the sizes survived.
import random
import server/scenarios { run_command, write_file }
import ../helpers { ring_lines }
import ../main { unpadded_lines, with_tool }

const model_sizes = ["4", "3", "2", "1.5"]
const model_sheets = 6

fn size_after(survived: Int) -> Text {
  if survived == 0 { "no size" } else { "{model_sizes[survived - 1]} pt" }
}

fn survived_in(ranking: Str, variant: Str) -> Int {
  rows = ranking.lines().map(line => line.words().list())
  row = rows.first_where(words => words.size > 2 and words[1] == variant) else panic("it's ranked")
  model_sizes.find(row[2]).map(position => position + 1) else 0
}

fn survived_on_half(by_paper: [Int]) -> Int {
  var most = 0
  while 2 * by_paper.count(survived => survived > most) >= by_paper.size { most += 1 }
  most
}

// Returns the verdict, and the words of its row from the wins on.
fn plain_row(base: [Int], variant: [Int]) -> (Text, Text) {
  leads = List.filled_by(base.size, at => variant[at] - base[at])
  (wins, ties, losses) =
    (leads.count(n => n > 0), leads.count(n => n == 0), leads.count(n => n < 0))
  var verdict = "unclear"
  if (base + variant).all(survived => survived == model_sizes.size) { verdict = "both pass" }
  if (wins - losses).pow(2) > 4 * (wins + losses) {
    verdict = if wins > losses { "helps" } else { "hurts" }
  }

  (was, now) = (size_after(survived_on_half(base)), size_after(survived_on_half(variant)))
  (verdict, "{wins} {ties} {losses} {was} {now} {verdict}")
}

fn is_ring_ink(width: Int, x: Int, y: Int) -> Bool {
  max(x, y) < width + 4 and (min(x, y) < 2 or max(x, y) >= width + 2)
}

fn plain_changes(a: Int, b: Int) -> Int {
  List
    .filled_by(144, at => is_ring_ink(a, at % 12, at / 12) != is_ring_ink(b, at % 12, at / 12))
    .count(differs => differs)
}

// Returns the letter's row among the choices, and the line on the font's size.
fn plain_ending(choice: Str, survived: [List<Int>]) -> List<Text> {
  least = survived.flat_map(by_paper => copy by_paper).min() else panic("there are sheets")
  blame = if least == model_sizes.size { "" } else { ", held back by o" }
  ["o {choice} {size_after(least)}", "The font survives to {size_after(least)}{blame}."]
}

test "compare agrees with a plain version that ranks on one paper at a time" with scenarios {
  set_time_limit(120s)
  seed = each(0..8)
  var rng = random.new(seed)
  names = ["a", "b", "c"]
  widths = names.map(_ => Size(rng.between(2, 7)))
  base = rng.below(names.size)
  stocks = [["coated", "book"], ["coated", "newsprint"], ["book", "newsprint"]][rng.below(3)]
  request = "rings --sizes {model_sizes.join(",")}"
  papers = "--stock {stocks[1]} --stock {stocks[0]} --seed {seed} --sheets {model_sheets}"
  with_tool(() => {
    write_file(
      "rings",
      "em 20\n" + List.filled_by(3, i => ring_lines(names[i], widths[i])).join(""),
    )
    rankings = stocks.map(stock => List.filled_by(model_sheets, at => {
      run_command(
        "rank {request} --stock {stock} --seed {seed + at} --sheets 1 --no-pictures"
      ).stdout
    }))

    survived =
      names.map(name => rankings.map(by_paper => by_paper.map(text => survived_in(text, name))))
    var rows = List<Text>(), hurting = List<Int>(), choice = base, best = (-1, 0)
    for i, name in names {
      if i == base { continue }
      changed = plain_changes(widths[base], widths[i])
      var verdicts = List<Text>()
      for at, stock in stocks {
        (verdict, row) = plain_row(survived[base][at], survived[i][at])
        verdicts.push(verdict)
        rows.push("{name} {changed} {stock} {row}")
      }

      if verdicts.has("hurts") { hurting.push(i) }
      merit = (survived[i].sum(by_paper => by_paper.sum()), -changed)
      if verdicts.has("helps") and not verdicts.has("hurts") and merit > best {
        choice = i
        best = merit
      }
    }

    command = "compare {request} {papers} --base {names[base]}"
    lines = unpadded_lines(run_command(command).stdout)
    expect lines[4..8] == rows
    expect lines[11..] == plain_ending(names[choice], survived[choice])

    for i, name in names {
      ending = if hurting.has(i) {
        plain_ending(names[choice], survived[choice]) + ["{name} is not used in o."]
      } else {
        plain_ending(name, survived[i])
      }

      expect unpadded_lines(run_command("{command} --prefer {name}").stdout) == lines[..11] + ending
    }
  })
}
