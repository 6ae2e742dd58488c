// These tests run the real main on a simulated machine.
import server/scenarios { CommandResult, run_command, start_command }

pub fn with_tool(scene: fn()) { scenarios.run(main, autostart: false, scene) }

pub const ten_of_18k = "--weight 10 --karat 18 --step 0.01 --fine-gold 999.9"

test "prints a recipe" with scenarios {
  stdout = """
    Ingredient       Karat  Fineness  On hand  Weigh out
    Scrap           14.04k       585     4.20       4.20
    Scrap               9k       375     1.00       1.00
    Fine gold     23.9976k     999.9                4.67
    Master alloy        0k         0                0.13

    Weight: 10.00, exactly the target
    Purity: 18.003k (750.153 fine), which is 0.003k over the target

    """
  with_tool(() => {
    expect run_command("{ten_of_18k} --scrap 4.2@585 --scrap 1@9k") == CommandResult { stdout }
    expect run_command("-w 10 -k 18k --step .01 -f 99.99% -s 1@375 -s 4.2@0.585")
      == CommandResult { stdout }
  })
}

test "rich and poor lots are blended, starting with those nearest the target" with scenarios {
  stdout = """
    Ingredient       Karat  Fineness  On hand  Weigh out
    Scrap              22k   916.666    50.00       2.53
    Scrap           14.04k       585     3.00       3.00
    Scrap              10k   416.666     2.00       2.00
    Scrap               9k       375    50.00       2.47
    Fine gold     23.9976k     999.9                0.00
    Master alloy        0k         0                0.00

    Weight: 10.00, exactly the target
    Purity: 14.001k (583.375 fine), which is 0.001k over the target

    """
  with_tool(() => {
    expect run_command("-w 10 -k 14 --step 0.01 -f 999.9 -s 50@22k -s 2@10k -s 50@9k -s 3@585")
      == CommandResult { stdout }
  })
}

test "a weight between two steps is rounded up, and a lot is drawn on in whole steps"
    with scenarios {
  stdout = """
    Ingredient       Karat  Fineness  On hand  Weigh out
    Scrap              22k   916.666      0.0        0.0
    Scrap              14k   583.333     4.25        4.2
    Fine gold     23.9976k     999.9                 5.1
    Master alloy        0k         0                 0.7

    Weight: 10.0, which is 0.05 over the target
    Purity: 18.118k (754.949 fine), which is 0.118k over the target

    """
  with_tool(() => {
    expect run_command("-w 9.95 -k 18 --step 0.1 -f 999.9 -s 4.25@14k -s 0@22k")
      == CommandResult { stdout }
  })
}

pub fn expect_invalid(arguments: Str, message_start: Str) {
  run = run_command(arguments)
  expect run.exit_code == 2 and run.stdout == ""
  expect run.stderr.first_bytes(message_start.size) == message_start
}

test "a wrong option exits with 2, and is named" with scenarios {
  with_tool(() => {
    expect_invalid("-w 0 -k 18 --step 1 -f 24k", "melt: --weight: expected a weight above 0")
    expect_invalid("-w 5g -k 18 --step 1 -f 24k", "melt: --weight: expected a weight above 0")
    expect_invalid("-w 5 -k 0 --step 1 -f 24k", "melt: --karat: expected a karat above 0")
    expect_invalid("-w 5 -k 75 --step 1 -f 24k", "melt: --karat: expected a karat above 0")
    expect_invalid("-w 5 -k 18 --step 0 -f 24k", "melt: --step: expected a weight above 0")
    expect_invalid("-w 5 -k 18 --step -1 -f 24k", "melt: --step: expected a weight above 0")
    expect_invalid("-w 5 -k 18 --step 1 -f 9999", "melt: --fine-gold: expected a fineness")
    expect_invalid("-w 5 -k 18 --step 1 -f 24", "melt: --fine-gold: expected a k for karats")
    expect_invalid("-w 5 -k 18 --step 1", "melt: --fine-gold is needed")
    expect_invalid("{ten_of_18k} -k 14", "melt: --karat was given twice")
    expect_invalid("{ten_of_18k} -s 4.2", "melt: --scrap: expected a weight and a fineness")
    expect_invalid("{ten_of_18k} -s -1@9k", "melt: --scrap -1@9k: expected a weight from 0")
    expect_invalid("{ten_of_18k} -s 1@14", "melt: --scrap 1@14: expected a k for karats")
  })
}

test "of several mistakes, the same one is always reported first" with scenarios {
  (arguments, message_start) = each(
    ("--stamp --stamp -w 10 -k 18 --step 0.01", "--fine-gold is needed"),
    ("--stamp -w 10 -k 25 --step 0.01 -f 999.9 --stamp", "--stamp was given twice"),
    ("--piece x -s x -f x --step x -k x -w x", "--weight: expected a weight above 0"),
    ("--piece x -s x -f x --step x -k x -w 1", "--karat: expected"),
    ("--piece x -s x -f x --step x -k 18 -w 1", "--step: expected"),
    ("--piece x -s x -f x --step 2 -k 18 -w 1", "--fine-gold: expected"),
    ("--piece x -s x -f 24k --step 2 -k 18 -w 1", "--scrap: expected"),
    ("--piece x -s x@x -f 24k --step 2 -k 18 -w 1", "--scrap x@x: expected a weight from 0"),
    ("--piece x -f 24k --step 2 -k 18 -w 1", "--weight: expected a weight of at least one --step"),
    (
      "-k 18 --step 0.1 -f 999.9 --piece 4.46@22",
      "--piece 4.46@22: expected a weight that's a whole number of scale steps",
    ),
  )

  with_tool(() => expect_invalid(arguments, "melt: {message_start}"))
}

test "a weight below one step is a wrong option that names both" with scenarios {
  message = "melt: --weight: expected a weight of at least one --step"
  with_tool(() => {
    expect_invalid("-w 0.01 -k 18 --step 10 -f 999.9", message)
    expect_invalid("-w 9.999999 -k 18 --step 10 -f 999.9", message)

    // It isn't a refusal, even if the target is out of reach too.
    expect_invalid("-w 0.01 -k 24 --step 10 -f 999.9", message)
  })
}

test "a weight of exactly one step is good, and so is a lighter lot of scrap" with scenarios {
  stdout = """
    Ingredient    Karat  Fineness  On hand  Weigh out
    Scrap            9k       375     0.05        0.0
    Fine gold       24k      1000                 0.1
    Master alloy     0k         0                 0.0

    Weight: 0.1, exactly the target
    Purity: 24k (1000 fine), which is 6k over the target

    """
  with_tool(() => {
    expect run_command("-w 0.1 -k 750 --step 0.1 -f 1000 -s 0.05@9k") == CommandResult { stdout }
  })
}

test "the help says how to write a piece, a fineness and a target" with scenarios {
  with_tool(() => {
    help = run_command("--help").stdout
    expect help.contains("--piece WEIGHT@FINENESS")
    expect help.contains("58.5%")
    expect help.contains("18, 18k, 750, 75% or 0.750")
  })
}

test "the help says to type the mark that's on the metal" with scenarios {
  with_tool(() => {
    expect run_command("--help").stdout
      .contains("Type the mark that's on the metal, as it's written there")
  })
}

test "a lot that may be swapped is read weight first, and shown as it was read" with scenarios {
  with_tool(() => {
    run = run_command("{ten_of_18k} -s 585@0.9")
    expect run.exit_code == 0
    expect run.stdout.lines()[1] == "Scrap            21.6k       900   585.00       8.34"
  })
}

test "a reader that goes away ends the tool with 141" with scenarios {
  with_tool(() => {
    process = start_command(ten_of_18k)
    process.close_output()
    expect process.wait_for_exit(1m) == 141
  })
}
