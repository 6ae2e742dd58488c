// Examples with --stamp.
import server/scenarios { CommandResult, run_command }
import ../main { expect_invalid, ten_of_18k, with_tool }

// With --stamp, the Purity line is this one, and the rest of the answer is as it is without.
fn expect_stamped(arguments: Str, purity: Str) {
  plain = run_command(arguments).stdout
  stdout = plain.replace("Purity: {purity.cut(';').0}\n", "Purity: {purity}\n")
  expect stdout != plain
  expect run_command("{arguments} --stamp") == CommandResult { stdout }
}

test "--stamp ends the Purity line with the mark" with scenarios {
  stdout = """
    Ingredient       Karat  Fineness  On hand  Weigh out
    Scrap           14.04k       585     4.20       4.20
    Scrap               9k       375     1.00       1.00
    Fine gold     23.9976k     999.9                4.67
    Master alloy        0k         0                0.13

    Weight: 10.00, exactly the target
    Purity: 18.003k (750.153 fine), which is 0.003k over the target; stamp it 750

    """
  with_tool(() => {
    expect run_command("{ten_of_18k} -s 4.2@585 -s 1@9k --stamp") == CommandResult { stdout }
  })
}

test "the mark comes before the line that says why the melt is heavier" with scenarios {
  stdout = """
    Ingredient       Karat  Fineness  On hand  Weigh out
    Piece              22k   916.666     5.00       5.00
    Fine gold     23.9976k     999.9                0.00
    Master alloy        0k         0                7.22

    Weight: 12.22, which is 6.22 over the target
    Purity: 9.001k (375.068 fine), which is 0.001k over the target; stamp it 375
    The melt is heavier than you asked for, to bring the pieces down to 9k.

    """
  with_tool(() => {
    expect run_command("-w 6 -k 9 --step 0.01 -f 999.9 --piece 5@22k --stamp")
      == CommandResult { stdout }
  })
}

test "the mark is the one within 5 parts per thousand of the target" with scenarios {
  with_tool(() => {
    expect_stamped(
      "-w 12 -k 22k --step 0.01 -f 999.9",
      "22.017k (917.408 fine), which is 0.017k over the target; stamp it 916",
    )
    expect_stamped(
      "-w 10 -k 585 --step 0.01 -f 999.9 -s 20@585",
      "14.04k (585 fine), exactly the target; stamp it 585",
    )
    expect_stamped(
      "-w 20 -k 755 --step 0.01 -f 999.9",
      "18.13k (755.424 fine), which is 0.01k over the target; stamp it 750",
    )
    expect_stamped(
      "-w 20 -k 755.001 --step 0.01 -f 999.9",
      "18.130186k (755.424 fine), which is 0.010162k over the target; no standard mark",
    )
    expect_stamped(
      "-w 24 -k 15 --step 0.01 -f 24k",
      "15k (625 fine), exactly the target; no standard mark",
    )
    expect_stamped(
      "-w 10 -k 15 --step 0.01 -f 999.9",
      "15.022k (625.937 fine), which is 0.022k over the target; no standard mark",
    )
  })
}

test "a much richer melt still gets its target's mark" with scenarios {
  with_tool(() => {
    expect_stamped(
      "-w 4 -k 22 --step 1 -f 999.9",
      "23.997k (999.9 fine), which is 1.997k over the target; stamp it 916",
    )
  })
}

test "a target that's just under its mark gets it if the melt reaches it" with scenarios {
  with_tool(() => {
    expect_stamped(
      "-w 10 -k 14 --step 0.1 -f 999.9",
      "14.158k (589.941 fine), which is 0.158k over the target; stamp it 585",
    )

    // These two melts are exactly at the mark.
    exactly_585 = "14.04k (585 fine), which is 0.04k over the target; stamp it 585"
    expect_stamped("-w 1 -k 14 --step 0.01 -f 999.9 -s 20@585", exactly_585)
    expect_stamped("-k 14 --step 1 -f 999.9 --piece 1@585 --piece 1@585", exactly_585)
  })
}

test "a melt that misses its mark is told which mark, and how to get it" with scenarios {
  too_low_for_585 = "too low for the 585 mark (ask for --karat 585)"
  with_tool(() => {
    expect_stamped(
      "-w 10 -k 14 --step 0.01 -f 999.9",
      "14.014k (583.941 fine), which is 0.014k over the target; {too_low_for_585}",
    )
    expect_stamped(
      "-w 10 -k 14 --step 0.01 -f 999.9 -s 20@585",
      "14.011k (583.83 fine), which is 0.011k over the target; {too_low_for_585}",
    )
    expect_stamped(
      "-w 6 -k 14 --step 0.01 -f 999.9 --piece 5@18k",
      "14.018k (584.112 fine), which is 0.018k over the target; {too_low_for_585}",
    )
    expect_stamped(
      "-w 10 -k 10k --step 0.01 -f 999.9",
      "10.006k (416.958 fine), which is 0.006k over the target; "
        + "too low for the 417 mark (ask for --karat 417)",
    )

    // This melt is half a millionth of a karat below the mark.
    expect_stamped(
      "-k 14 --step 1 -f 999.9 --piece 1@585 --piece 1@14.039999k",
      "14.039k (584.999 fine), which is 0.039k over the target; {too_low_for_585}",
    )
  })
}

test "a missed mark is named even if asking for it would be refused" with scenarios {
  with_tool(() => {
    expect_stamped(
      "-w 10 -k 998 --step 0.01 -f 998.5",
      "23.964k (998.5 fine), which is 0.012k over the target; "
        + "too low for the 999 mark (ask for --karat 999)",
    )
    expect run_command("-w 10 -k 999 --step 0.01 -f 998.5").exit_code == 1
  })
}

test "refusals and wrong options are the same with --stamp" with scenarios {
  (arguments, exit_code) = each(
    ("-w 10 -k 24 --step 0.01 -f 999.9", 1),
    ("-w 10 -k 25 --step 0.01 -f 999.9", 2),
    ("-k 18 --step 0.01 -f 999.9", 2),
    ("-w 10 -k 18 --step 0.01", 2),
    ("-w 10 -k 18 --step 0.01 -f 999.9 --stop 1", 2),
  )

  with_tool(() => {
    run = run_command(arguments)
    expect run.exit_code == exit_code
    expect run_command("{arguments} --stamp") == run
    expect run_command("--stamp {arguments}") == run
  })
}

test "--stamp is given once, with no value" with scenarios {
  with_tool(() => {
    expect run_command("--stamp {ten_of_18k} --stamp")
      == CommandResult { exit_code: 2, stderr: "melt: --stamp was given twice (see --help)\n" }
    expect_invalid("{ten_of_18k} --stamp -s --stamp", "melt: --scrap needs a value")
    expect_invalid("{ten_of_18k} --stamp=750", "melt: --stamp doesn't take a value")
  })
}
