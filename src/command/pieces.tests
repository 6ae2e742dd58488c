// Examples with --piece: its recipes, its refusals and its wrong values.
import server/scenarios { CommandResult, run_command }
import ../main { expect_invalid, with_tool }

test "pieces are listed whole above the scrap, in the order given" with scenarios {
  with_tool(() => {
    pieces = "--piece 3.4@9k --piece 4.1@22k"
    expect run_command("-w 12 -k 18 --step 0.01 -f 999.9 {pieces} -s 20@18k") == CommandResult {
      stdout: """
        Ingredient       Karat  Fineness  On hand  Weigh out
        Piece               9k       375     3.40       3.40
        Piece              22k   916.666     4.10       4.10
        Scrap              18k       750    20.00       2.13
        Fine gold     23.9976k     999.9                2.37
        Master alloy        0k         0                0.00

        Weight: 12.00, exactly the target
        Purity: 18.001k (750.049 fine), which is 0.001k over the target

        """,
    }

    expect run_command("-w 20 -k 14 --step 0.01 -f 999.9 --piece 8@22k -s 30@10k")
      == CommandResult {
        stdout: """
          Ingredient       Karat  Fineness  On hand  Weigh out
          Piece              22k   916.666     8.00       8.00
          Scrap              10k   416.666    30.00      10.40
          Fine gold     23.9976k     999.9                0.00
          Master alloy        0k         0                1.60

          Weight: 20.00, exactly the target
          Purity: 14k (583.333 fine), exactly the target

          """,
      }
  })
}

test "a melt may be heavier to bring rich pieces down" with scenarios {
  stdout = """
    Ingredient       Karat  Fineness  On hand  Weigh out
    Piece              22k   916.666    10.00      10.00
    Scrap               9k       375     5.00       0.00
    Fine gold     23.9976k     999.9                0.00
    Master alloy        0k         0                2.22

    Weight: 12.22, which is 2.22 over the target
    Purity: 18.003k (750.136 fine), which is 0.003k over the target
    The melt is heavier than you asked for, to bring the pieces down to 18k.

    """
  with_tool(() => {
    expect run_command("-w 10 -k 750 --step 0.01 -f 999.9 --piece 10@22k -s 5@9k")
      == CommandResult { stdout }
  })
}

test "scrap of 0k thins rich pieces before master alloy does" with scenarios {
  stdout = """
    Ingredient       Karat  Fineness  On hand  Weigh out
    Piece              22k   916.666    10.00      10.00
    Scrap               9k       375     5.00       0.00
    Scrap               0k         0     1.00       1.00
    Fine gold     23.9976k     999.9                0.00
    Master alloy        0k         0                1.22

    Weight: 12.22, which is 2.22 over the target
    Purity: 18.003k (750.136 fine), which is 0.003k over the target
    The melt is heavier than you asked for, to bring the pieces down to 18k.

    """
  with_tool(() => {
    expect run_command("-w 10 -k 18 --step 0.01 -f 999.9 --piece 10@22k -s 5@9k -s 1@0k")
      == CommandResult { stdout }
  })
}

test "a melt may be heavier to bring poor pieces up" with scenarios {
  stdout = """
    Ingredient       Karat  Fineness  On hand  Weigh out
    Piece           14.04k       585     6.00       6.00
    Scrap               9k       375    30.00       0.00
    Fine gold     23.9976k     999.9                3.97
    Master alloy        0k         0                0.00

    Weight: 9.97, which is 1.97 over the target
    Purity: 18.005k (750.21 fine), which is 0.005k over the target
    The melt is heavier than you asked for, to bring the pieces up to 18k.

    """
  with_tool(() => {
    expect run_command("-w 8 -k 18 --step 0.01 -f 999.9 --piece 6@585 -s 30@9k")
      == CommandResult { stdout }
  })
}

test "a melt may be heavier to hold the pieces" with scenarios {
  stdout = """
    Ingredient       Karat  Fineness  On hand  Weigh out
    Piece              18k       750      4.0        4.0
    Piece              18k       750      3.0        3.0
    Fine gold     23.9976k     999.9                 0.0
    Master alloy        0k         0                 0.0

    Weight: 7.0, which is 2.0 over the target
    Purity: 18k (750 fine), exactly the target
    The melt is heavier than you asked for, to hold the pieces.

    """
  with_tool(() => {
    expect run_command("-w 5 -k 18 --step 0.1 -f 999.9 --piece 4@18k --piece 3@750")
      == CommandResult { stdout }
  })
}

test "the extra weight is explained from exactly one step over" with scenarios {
  job = "-k 18 --step 0.1 -f 999.9 --piece 7@18k"
  with_tool(() => {
    expect run_command("-w 6.9 {job}").stdout.ends_with("to hold the pieces.\n")
    expect run_command("-w 6.900001 {job}").stdout.ends_with("exactly the target\n")
  })
}

test "with a piece, the weight may be left out" with scenarios {
  stdout = """
    Ingredient       Karat  Fineness  On hand  Weigh out
    Piece               9k       375    10.00      10.00
    Fine gold     23.9976k     999.9               15.01
    Master alloy        0k         0                0.00

    Weight: 25.01
    Purity: 18k (750.039 fine), which is less than 0.001k over the target

    """
  with_tool(() => {
    expect run_command("-k 18 --step 0.01 -f 999.9 --piece 10@9k") == CommandResult { stdout }
  })
}

test "with no piece, the weight is still needed" with scenarios {
  with_tool(() => {
    expect run_command("-k 18 --step 0.01 -f 999.9 -s 5@18k")
      == CommandResult { exit_code: 2, stderr: "melt: --weight is needed (see --help)\n" }
  })
}

test "a refusal with pieces mentions them, and says why" with scenarios {
  (arguments, message) = each(
    (
      "-w 10 -k 24 --step 0.01 -f 24k --piece 5@18k",
      "10.00 of 24k: the pieces together are below that karat, the fine gold (24k) isn't above it, "
        + "and there isn't enough weighable scrap above it to bring them up.",
    ),
    (
      "-w 10 -k 24 --step 0.01 -f 999.9 --piece 5@24k -s 4.999@24k",
      "10.00 of 24k: the fine gold is only 23.9976k, and the pieces and the weighable scrap that's "
        + "pure enough don't come to that weight.",
    ),
    (
      "-w 10 -k 24 --step 0.01 -f 999.9 --piece 6@24k -s 3.99@24k",
      "10.00 of 24k: the fine gold is only 23.9976k, and the pieces and the weighable scrap that's "
        + "pure enough don't come to that weight.",
    ),
    (
      "-k 12 --step 1 -f 999.9 --piece 500000000001@24k",
      "12k: with the pieces in it, the melt would weigh over a trillion.",
    ),
    (
      "-k 9 --step 1 -f 999.9 --piece 400000000000@24k",
      "9k: with the pieces in it, the melt would weigh over a trillion.",
    ),
  )

  with_tool(() => {
    expect run_command(arguments)
      == CommandResult { exit_code: 1, stderr: "melt: can't make {message}\n" }
  })
}

test "a wrong piece is a wrong option" with scenarios {
  job = "-w 10 -k 18 --step 0.1 -f 999.9"
  with_tool(() => {
    expect_invalid(
      "{job} --piece 4.25@14k",
      "melt: --piece 4.25@14k: expected a weight that's a whole number of scale steps",
    )
    expect_invalid("{job} --piece 0.05@14k", "melt: --piece 0.05@14k: expected a weight that's a")
    expect_invalid("{job} --piece 0@14k", "melt: --piece 0@14k: expected a weight above 0")
    expect_invalid("{job} --piece -1@14k", "melt: --piece -1@14k: expected a weight above 0")
    expect_invalid("{job} --piece 4", "melt: --piece: expected a weight and a fineness")
    expect_invalid("{job} --piece 4@1", "melt: --piece 4@1: expected a k for karats")
    expect_invalid("{job} --piece 4@25k", "melt: --piece 4@25k: expected a fineness")

    // The piece isn't blamed for a weight and a step that are swapped.
    expect_invalid(
      "-w 0.1 -k 18 --step 10 -f 999.9 --piece 4@14k",
      "melt: --weight: expected a weight of at least one --step",
    )
  })
}

test "a piece that's between two steps is told which way to round" with scenarios {
  stderr = "melt: --piece 4.46@22k: expected a weight that's a whole number of scale steps "
    + "(see --step), but got \"4.46\". To keep your karat, round the piece down if it's at or "
    + "above that karat, and up if it's below.\n"
  with_tool(() => {
    expect run_command("-k 18 --step 0.1 -f 999.9 --piece 4.46@22k{each("", " --stamp")}")
      == CommandResult { exit_code: 2, stderr }
  })
}

test "no other wrong weight or piece is told to round" with scenarios {
  (arguments, given) = each(
    ("-w 0.05", "0.05"),
    ("--piece 0@22k", "0"),
    ("--piece 4.4600001@22k", "4.4600001"),
    ("--piece 4.46", "4.46"),
    ("--piece 4.4@22", "22"),
    ("--piece 4.4@25k", "25k"),
    ("-w 10 -s 4.4600001@22k", "4.4600001"),
  )

  with_tool(() => {
    run = run_command("-k 18 --step 0.1 -f 999.9 {arguments}")
    expect run.exit_code == 2 and run.stderr.ends_with(", but got \"{given}\"\n")
  })
}
