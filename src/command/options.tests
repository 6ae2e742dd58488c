// The help, and mistakes on the command line. Those that are particular to a purity, a piece or
// --stamp are in that subject's file.
import server/scenarios { run_command }
import ../main { expect_invalid, ten_of_18k, with_tool }

test "the help has the forms, --stamp, and the warning to type the metal's own mark"
    with scenarios {
  with_tool(() => {
    help = run_command("--help").stdout
    expect help.contains("--piece WEIGHT@FINENESS")
    expect help.contains("58.5%")
    expect help.contains("18, 18k, 750, 75% or 0.750")
    expect help.contains("  --stamp  ")
    expect help.contains("Type the mark that's on the metal, as it's written there")
  })
}

test "a wrong option exits with 2, and is named" with scenarios {
  with_tool(() => {
    expect_invalid("-w 0 -k 18 --step 1 -f 24k", "melt: --weight: expected a weight above 0")
    expect_invalid("-w 5g -k 18 --step 1 -f 24k", "melt: --weight: expected a weight above 0")
    expect_invalid("-w 5 -k 0 --step 1 -f 24k", "melt: --karat: expected a karat above 0")
    expect_invalid("-w 5 -k 75 --step 1 -f 24k", "melt: --karat: expected a karat above 0")
    expect_invalid("-w 5 -k 18 --step 0 -f 24k", "melt: --step: expected a weight above 0")
    expect_invalid("-w 5 -k 18 --step -1 -f 24k", "melt: --step: expected a weight above 0")
    expect_invalid("-w 5 -k 18 --step 1 -f 9999", "melt: --fine-gold: expected a fineness")
    expect_invalid("-w 5 -k 18 --step 1 -f 24", "melt: --fine-gold: expected a k for karats")
    expect_invalid("-w 5 -k 18 --step 1", "melt: --fine-gold is needed")
    expect_invalid("{ten_of_18k} -k 14", "melt: --karat was given twice")
    expect_invalid("{ten_of_18k} -s 4.2", "melt: --scrap: expected a weight and a fineness")
    expect_invalid("{ten_of_18k} -s -1@9k", "melt: --scrap -1@9k: expected a weight from 0")
    expect_invalid("{ten_of_18k} -s 1@14", "melt: --scrap 1@14: expected a k for karats")
  })
}

test "of several mistakes, the same one is always reported first" with scenarios {
  (arguments, message_start) = each(
    ("--stamp --stamp -w 10 -k 18 --step 0.01", "--fine-gold is needed"),
    ("--stamp -w 10 -k 25 --step 0.01 -f 999.9 --stamp", "--stamp was given twice"),
    ("--piece x -s x -f x --step x -k x -w x", "--weight: expected a weight above 0"),
    ("--piece x -s x -f x --step x -k x -w 1", "--karat: expected"),
    ("--piece x -s x -f x --step x -k 18 -w 1", "--step: expected"),
    ("--piece x -s x -f x --step 2 -k 18 -w 1", "--fine-gold: expected"),
    ("--piece x -s x -f 24k --step 2 -k 18 -w 1", "--scrap: expected"),
    ("--piece x -s x@x -f 24k --step 2 -k 18 -w 1", "--scrap x@x: expected a weight from 0"),
    ("--piece x -f 24k --step 2 -k 18 -w 1", "--weight: expected a weight of at least one --step"),
    (
      "-k 18 --step 0.1 -f 999.9 --piece 4.46@22",
      "--piece 4.46@22: expected a weight that's a whole number of scale steps",
    ),
  )

  with_tool(() => expect_invalid(arguments, "melt: {message_start}"))
}

test "a weight below one step is a wrong option that names both" with scenarios {
  message = "melt: --weight: expected a weight of at least one --step"
  with_tool(() => {
    expect_invalid("-w 0.01 -k 18 --step 10 -f 999.9", message)
    expect_invalid("-w 9.999999 -k 18 --step 10 -f 999.9", message)

    // It isn't a refusal, even if the target is out of reach too.
    expect_invalid("-w 0.01 -k 24 --step 10 -f 999.9", message)
  })
}

test "a lot that may be swapped is read weight first, and shown as it was read" with scenarios {
  with_tool(() => {
    run = run_command("{ten_of_18k} -s 585@0.9")
    expect run.exit_code == 0
    expect run.stdout.lines()[1] == "Scrap            21.6k       900   585.00       8.34"
  })
}
