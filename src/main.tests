// These tests run the real main on a simulated machine.
import server/scenarios { CommandResult, run_command, start_command }
import ./measures { Millionths }

fn with_tool(scene: fn()) { scenarios.run(main, autostart: false, scene) }

const ten_of_18k = "--weight 10 --karat 18 --step 0.01 --fine-gold 999.9"

test "prints a recipe" with scenarios {
  stdout = """
    Ingredient       Karat  Fineness  On hand  Weigh out
    Scrap           14.04k       585     4.20       4.20
    Scrap               9k       375     1.00       1.00
    Fine gold     23.9976k     999.9                4.67
    Master alloy        0k         0                0.13

    Weight: 10.00, exactly the target
    Purity: 18.003k (750.153 fine), which is 0.003k over the target

    """
  with_tool(() => {
    expect run_command("{ten_of_18k} --scrap 4.2@585 --scrap 1@9k") == CommandResult { stdout }
    expect run_command("-w 10 -k 18k --step .01 -f 99.99% -s 1@375 -s 4.2@0.585")
      == CommandResult { stdout }
  })
}

test "a target that's out of reach exits with 1, and prints no recipe" with scenarios {
  stderr = "melt: can't make 10.00 of 24k: the fine gold is only 23.9976k, and no weighable scrap "
    + "is pure enough. The richest mix is 23.997k (999.9 fine).\n"
  with_tool(() => {
    expect run_command("-w 10 -k 24 --step 0.01 -f 999.9") == CommandResult { exit_code: 1, stderr }
  })
}

fn expect_invalid(arguments: Str, message_start: Str) {
  run = run_command(arguments)
  expect run.exit_code == 2 and run.stdout == ""
  expect run.stderr.first_bytes(message_start.size) == message_start
}

test "a wrong option exits with 2, and is named" with scenarios {
  with_tool(() => {
    expect_invalid("-w 0 -k 18 --step 1 -f 1", "melt: --weight: expected a weight above 0")
    expect_invalid("-w 5g -k 18 --step 1 -f 1", "melt: --weight: expected a weight above 0")
    expect_invalid("-w 5 -k 0 --step 1 -f 1", "melt: --karat: expected a karat above 0")
    expect_invalid("-w 5 -k 750 --step 1 -f 1", "melt: --karat: expected a karat above 0")
    expect_invalid("-w 5 -k 18 --step 0 -f 1", "melt: --step: expected a weight above 0")
    expect_invalid("-w 5 -k 18 --step -1 -f 1", "melt: --step: expected a weight above 0")
    expect_invalid("-w 5 -k 18 --step 1 -f 9999", "melt: --fine-gold: expected a fineness")
    expect_invalid("-w 5 -k 18 --step 1 -f 24", "melt: --fine-gold: expected a k for karats")
    expect_invalid("-w 5 -k 18 --step 1", "melt: --fine-gold is needed")
    expect_invalid("{ten_of_18k} -k 14", "melt: --karat was given twice")
    expect_invalid("{ten_of_18k} -s 4.2", "melt: --scrap: expected a weight and a fineness")
    expect_invalid("{ten_of_18k} -s -1@9k", "melt: --scrap -1@9k: expected a weight from 0")
    expect_invalid("{ten_of_18k} -s 1@14", "melt: --scrap 1@14: expected a k for karats")
  })
}

type Thousandths = Int where 0 <= it <= 50_000
type Step = Int where 1 <= it <= 500
type Hallmark = Int where 101 <= it <= 1000
type Karat = Int where 1 <= it <= 24

fn thousandths_text(count: Int) -> Text { "{count / 1000}.{(count % 1000).zero_pad(3)}" }

fn read_thousandths(text: Str) -> Int {
  number = Millionths.read(text) else panic("the recipe has a number here")
  expect number.units % 1000 == 0
  number.units / 1000
}

// This checks the recipe as a goldsmith would, from what was typed and what was printed alone.
test "the printed amounts keep the rules" (
  weight: Thousandths,
  karat: Karat,
  step: Step,
  fine_gold: Hallmark,
  lots: List<(Thousandths, Hallmark)>,
) with scenarios {
  wanted = weight + 1
  var arguments = "-w {thousandths_text(wanted)} -k {karat} --step {thousandths_text(step)}"
  arguments += " -f {fine_gold}"
  for (on_hand, hallmark) in lots { arguments += " -s {thousandths_text(on_hand)}@{hallmark}" }

  with_tool(() => {
    run = run_command(arguments)
    if run.exit_code == 1 {
      expect run.stdout == "" and fine_gold * 24 < karat * 1000
      return
    }

    expect run.exit_code == 0
    var total = 0, gold = 0, listed = List<(Int, Int)>()
    for line in run.stdout.lines()[1..lots.size + 3] {
      words = line.words().list()
      amount = read_thousandths(words[words.size - 1])
      expect amount >= 0 and amount % step == 0
      total += amount
      if words[0] == "Fine" { gold += amount * fine_gold }
      if words[0] == "Scrap" {
        hallmark = read_thousandths(words[2]) / 1000
        on_hand = read_thousandths(words[3])
        expect amount <= on_hand
        gold += amount * hallmark
        listed.push((on_hand, hallmark))
      }
    }

    expect listed.sorted() == lots.map(lot => (Int(lot.0), Int(lot.1))).sorted()
    expect wanted <= total < wanted + step
    expect gold * 24 >= total * karat * 1000
  })
}

test "the help says how to write a fineness" with scenarios {
  with_tool(() => { expect run_command("--help").stdout.contains("58.5%") })
}

test "a reader that goes away ends the tool with 141" with scenarios {
  with_tool(() => {
    process = start_command(ten_of_18k)
    process.close_output()
    expect process.wait_for_exit(1m) == 141
  })
}
