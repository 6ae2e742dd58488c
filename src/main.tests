// These tests run the real main on a simulated machine.
import server/scenarios { CommandResult, run_command, start_command }

pub fn with_tool(scene: fn()) { scenarios.run(main, autostart: false, scene) }

pub const ten_of_18k = "--weight 10 --karat 18 --step 0.01 --fine-gold 999.9"

test "prints a recipe" with scenarios {
  stdout = """
    Ingredient       Karat  Fineness  On hand  Weigh out
    Scrap           14.04k       585     4.20       4.20
    Scrap               9k       375     1.00       1.00
    Fine gold     23.9976k     999.9                4.67
    Master alloy        0k         0                0.13

    Weight: 10.00, exactly the target
    Purity: 18.003k (750.153 fine), which is 0.003k over the target

    """
  with_tool(() => {
    expect run_command("{ten_of_18k} --scrap 4.2@585 --scrap 1@9k") == CommandResult { stdout }
    expect run_command("-w 10 -k 18k --step .01 -f 99.99% -s 1@375 -s 4.2@0.585")
      == CommandResult { stdout }
  })
}

test "rich and poor lots are blended, starting with those nearest the target" with scenarios {
  stdout = """
    Ingredient       Karat  Fineness  On hand  Weigh out
    Scrap              22k   916.666    50.00       2.53
    Scrap           14.04k       585     3.00       3.00
    Scrap              10k   416.666     2.00       2.00
    Scrap               9k       375    50.00       2.47
    Fine gold     23.9976k     999.9                0.00
    Master alloy        0k         0                0.00

    Weight: 10.00, exactly the target
    Purity: 14.001k (583.375 fine), which is 0.001k over the target

    """
  with_tool(() => {
    expect run_command("-w 10 -k 14 --step 0.01 -f 999.9 -s 50@22k -s 2@10k -s 50@9k -s 3@585")
      == CommandResult { stdout }
  })
}

test "a weight between two steps is rounded up, and a lot is drawn on in whole steps"
    with scenarios {
  stdout = """
    Ingredient       Karat  Fineness  On hand  Weigh out
    Scrap              22k   916.666      0.0        0.0
    Scrap              14k   583.333     4.25        4.2
    Fine gold     23.9976k     999.9                 5.1
    Master alloy        0k         0                 0.7

    Weight: 10.0, which is 0.05 over the target
    Purity: 18.118k (754.949 fine), which is 0.118k over the target

    """
  with_tool(() => {
    expect run_command("-w 9.95 -k 18 --step 0.1 -f 999.9 -s 4.25@14k -s 0@22k")
      == CommandResult { stdout }
  })
}

test "a target that's out of reach exits with 1, and prints no recipe" with scenarios {
  stderr = "melt: can't make 10.00 of 24k: the fine gold is only 23.9976k, and no weighable scrap "
    + "is pure enough. The richest weighable mix of 10.00 or more is 23.997k (999.9 fine).\n"
  with_tool(() => {
    expect run_command("-w 10 -k 24 --step 0.01 -f 999.9") == CommandResult { exit_code: 1, stderr }
  })
}

test "a refusal blames the scale when there's enough pure scrap" with scenarios {
  reason = "the scrap that's pure enough falls short when it's weighed in whole scale steps"
  with_tool(() => {
    ounce = "-w 31.1035 -k 24 --step 0.01 -f 999.9"
    expect run_command("{ounce} -s 31.1035@24k") == CommandResult {
      exit_code: 1,
      stderr: "melt: can't make 31.1035 of 24k: the fine gold is only 23.9976k, and {reason}. "
        + "The richest weighable mix of 31.1035 or more is 23.999k (999.999 fine).\n",
    }

    expect run_command("{ounce} -s 15.559@24k -s 15.559@24k").stderr.contains(reason)

    // Here there's really too little, and poorer scrap doesn't count.
    expect run_command("{ounce} -s 31.103499@24k -s 5@22k").stderr
      .contains("too little of the scrap is pure enough")
  })
}

test "a refusal says what weight its richest mix is for, as a lighter one may be richer"
    with scenarios {
  with_tool(() => {
    materials = "-k 23.9 --step 0.01 -f 995 -s 10@999.9"
    expect run_command("-w 50 {materials}").exit_code == 0
    expect run_command("-w 100 {materials}").stderr
      .ends_with("The richest weighable mix of 100.00 or more is 23.891k (995.49 fine).\n")
  })
}

test "a target may be written as an ingredient's fineness is" with scenarios {
  stdout = """
    Ingredient       Karat  Fineness  On hand  Weigh out
    Fine gold     23.9976k     999.9                7.51
    Master alloy        0k         0                2.49

    Weight: 10.00, exactly the target
    Purity: 18.022k (750.924 fine), which is 0.022k over the target

    """
  target = each("0.750", "750", "75%", "18k", "18", "7.5e-1")
  with_tool(() => {
    expect run_command("-w 10 -k {target} --step 0.01 -f 999.9") == CommandResult { stdout }
  })
}

test "a target may be a hallmark, a percentage or a part of a karat" with scenarios {
  with_tool(() => {
    expect run_command("-w 10 -k 585 --step 0.01 -f 999.9 -s 20@585") == CommandResult {
      stdout: """
        Ingredient       Karat  Fineness  On hand  Weigh out
        Scrap           14.04k       585    20.00      10.00
        Fine gold     23.9976k     999.9                0.00
        Master alloy        0k         0                0.00

        Weight: 10.00, exactly the target
        Purity: 14.04k (585 fine), exactly the target

        """,
    }

    expect run_command("-w 20 -k 91.6% --step 0.01 -f 999.9 -s 5@18k") == CommandResult {
      stdout: """
        Ingredient       Karat  Fineness  On hand  Weigh out
        Scrap              18k       750     5.00       5.00
        Fine gold     23.9976k     999.9               14.58
        Master alloy        0k         0                0.42

        Weight: 20.00, exactly the target
        Purity: 21.994k (916.427 fine), which is 0.01k over the target

        """,
    }

    expect run_command("-w 10 -k 0.75k --step 0.01 -f 999.9") == CommandResult {
      stdout: """
        Ingredient       Karat  Fineness  On hand  Weigh out
        Fine gold     23.9976k     999.9                0.32
        Master alloy        0k         0                9.68

        Weight: 10.00, exactly the target
        Purity: 0.767k (31.996 fine), which is 0.017k over the target

        """,
    }
  })
}

pub fn expect_invalid(arguments: Str, message_start: Str) {
  run = run_command(arguments)
  expect run.exit_code == 2 and run.stdout == ""
  expect run.stderr.first_bytes(message_start.size) == message_start
}

test "a wrong option exits with 2, and is named" with scenarios {
  with_tool(() => {
    expect_invalid("-w 0 -k 18 --step 1 -f 24k", "melt: --weight: expected a weight above 0")
    expect_invalid("-w 5g -k 18 --step 1 -f 24k", "melt: --weight: expected a weight above 0")
    expect_invalid("-w 5 -k 0 --step 1 -f 24k", "melt: --karat: expected a karat above 0")
    expect_invalid("-w 5 -k 75 --step 1 -f 24k", "melt: --karat: expected a karat above 0")
    expect_invalid("-w 5 -k 18 --step 0 -f 24k", "melt: --step: expected a weight above 0")
    expect_invalid("-w 5 -k 18 --step -1 -f 24k", "melt: --step: expected a weight above 0")
    expect_invalid("-w 5 -k 18 --step 1 -f 9999", "melt: --fine-gold: expected a fineness")
    expect_invalid("-w 5 -k 18 --step 1 -f 24", "melt: --fine-gold: expected a k for karats")
    expect_invalid("-w 5 -k 18 --step 1", "melt: --fine-gold is needed")
    expect_invalid("{ten_of_18k} -k 14", "melt: --karat was given twice")
    expect_invalid("{ten_of_18k} -s 4.2", "melt: --scrap: expected a weight and a fineness")
    expect_invalid("{ten_of_18k} -s -1@9k", "melt: --scrap -1@9k: expected a weight from 0")
    expect_invalid("{ten_of_18k} -s 1@14", "melt: --scrap 1@14: expected a k for karats")
  })
}

test "of several mistakes, the same one is always reported first" with scenarios {
  (arguments, message_start) = each(
    ("--stamp --stamp -w 10 -k 18 --step 0.01", "--fine-gold is needed"),
    ("--stamp -w 10 -k 25 --step 0.01 -f 999.9 --stamp", "--stamp was given twice"),
    ("--piece x -s x -f x --step x -k x -w x", "--weight: expected a weight above 0"),
    ("--piece x -s x -f x --step x -k x -w 1", "--karat: expected"),
    ("--piece x -s x -f x --step x -k 18 -w 1", "--step: expected"),
    ("--piece x -s x -f x --step 2 -k 18 -w 1", "--fine-gold: expected"),
    ("--piece x -s x -f 24k --step 2 -k 18 -w 1", "--scrap: expected"),
    ("--piece x -s x@x -f 24k --step 2 -k 18 -w 1", "--scrap x@x: expected a weight from 0"),
    ("--piece x -f 24k --step 2 -k 18 -w 1", "--weight: expected a weight of at least one --step"),
    (
      "-k 18 --step 0.1 -f 999.9 --piece 4.46@22",
      "--piece 4.46@22: expected a weight that's a whole number of scale steps",
    ),
  )

  with_tool(() => expect_invalid(arguments, "melt: {message_start}"))
}

test "a wrong target is told the forms" with scenarios {
  target = each("0", "0k", "0%", "0.000", "24.000001", "100", "1000.001", "24.1k", "100.1%", "gold")
  stderr = "melt: --karat: expected a karat above 0, such as 18, 18k, 750, 75% or 0.750 "
    + "(up to 24k, in millionths), but got \"{target}\"\n"
  with_tool(() => {
    expect run_command("-w 10 -k {target} --step 0.01 -f 999.9")
      == CommandResult { exit_code: 2, stderr }
  })
}

test "a bare 1 is a wrong option that asks for a unit" with scenarios {
  one = each("1", "1.0", "1.000", "1.", "01", "+1", "10e-1", "0.1e1", "1.00000000")
  unit = "expected a k for karats or a % for percent"
  with_tool(() => {
    expect_invalid("{ten_of_18k} -s 5@{one}", "melt: --scrap 5@{one}: {unit}")
    expect_invalid("-w 10 -k 18 --step 0.01 -f {one}", "melt: --fine-gold: {unit}")
    expect_invalid(
      "-w 10 -k {one} --step 0.01 -f 999.9",
      "melt: --karat: {unit} (the forms are 18, 18k, 750, 75% and 0.750)",
    )
  })
}

test "a purity of 1k, 1% or pure gold is good for every option" with scenarios {
  (purity, karats) =
    each(("1k", "1k"), ("1%", "0.24k"), ("24k", "24k"), ("100%", "24k"), ("1000", "24k"))

  with_tool(() => {
    run = run_command("-w 10 -k {purity} --step 0.01 -f {purity} -s 5@{purity}")
    expect run.exit_code == 0
    expect run == run_command("-w 10 -k {karats} --step 0.01 -f {karats} -s 5@{karats}")
  })
}

test "a weight below one step is a wrong option that names both" with scenarios {
  message = "melt: --weight: expected a weight of at least one --step"
  with_tool(() => {
    expect_invalid("-w 0.01 -k 18 --step 10 -f 999.9", message)
    expect_invalid("-w 9.999999 -k 18 --step 10 -f 999.9", message)

    // It isn't a refusal, even if the target is out of reach too.
    expect_invalid("-w 0.01 -k 24 --step 10 -f 999.9", message)
  })
}

test "a weight of exactly one step is good, and so is a lighter lot of scrap" with scenarios {
  stdout = """
    Ingredient    Karat  Fineness  On hand  Weigh out
    Scrap            9k       375     0.05        0.0
    Fine gold       24k      1000                 0.1
    Master alloy     0k         0                 0.0

    Weight: 0.1, exactly the target
    Purity: 24k (1000 fine), which is 6k over the target

    """
  with_tool(() => {
    expect run_command("-w 0.1 -k 750 --step 0.1 -f 1000 -s 0.05@9k") == CommandResult { stdout }
  })
}

test "the help says how to write a piece, a fineness and a target" with scenarios {
  with_tool(() => {
    help = run_command("--help").stdout
    expect help.contains("--piece WEIGHT@FINENESS")
    expect help.contains("58.5%")
    expect help.contains("18, 18k, 750, 75% or 0.750")
  })
}

test "the help says to type the mark that's on the metal" with scenarios {
  with_tool(() => {
    expect run_command("--help").stdout
      .contains("Type the mark that's on the metal, as it's written there")
  })
}

test "scrap that's typed as 916 isn't counted as 22k, which is richer" with scenarios {
  job = "-w 11 -k 18 --step 0.01 -f 999.9 --stamp"
  with_tool(() => {
    expect run_command("{job} -s 20@916") == CommandResult {
      stdout: """
        Ingredient       Karat  Fineness  On hand  Weigh out
        Scrap          21.984k       916    20.00       9.01
        Fine gold     23.9976k     999.9                0.00
        Master alloy        0k         0                1.99

        Weight: 11.00, exactly the target
        Purity: 18.006k (750.287 fine), which is 0.006k over the target; stamp it 750

        """,
    }

    expect run_command("{job} -s 20@22k").stdout
      .contains("Scrap              22k   916.666    20.00       9.00\n")
  })
}

test "a lot that may be swapped is read weight first, and shown as it was read" with scenarios {
  with_tool(() => {
    run = run_command("{ten_of_18k} -s 585@0.9")
    expect run.exit_code == 0
    expect run.stdout.lines()[1] == "Scrap            21.6k       900   585.00       8.34"
  })
}

test "a reader that goes away ends the tool with 141" with scenarios {
  with_tool(() => {
    process = start_command(ten_of_18k)
    process.close_output()
    expect process.wait_for_exit(1m) == 141
  })
}
