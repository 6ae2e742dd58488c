// Examples of the ways to write a target or a fineness, right and wrong.
import server/scenarios { CommandResult, run_command }
import ../main { expect_invalid, ten_of_18k, with_tool }

test "a target may be written as an ingredient's fineness is" with scenarios {
  stdout = """
    Ingredient       Karat  Fineness  On hand  Weigh out
    Fine gold     23.9976k     999.9                7.51
    Master alloy        0k         0                2.49

    Weight: 10.00, exactly the target
    Purity: 18.022k (750.924 fine), which is 0.022k over the target

    """
  target = each("0.750", "750", "75%", "18k", "18", "7.5e-1")
  with_tool(() => {
    expect run_command("-w 10 -k {target} --step 0.01 -f 999.9") == CommandResult { stdout }
  })
}

test "a target may be a hallmark, a percentage or a part of a karat" with scenarios {
  with_tool(() => {
    expect run_command("-w 10 -k 585 --step 0.01 -f 999.9 -s 20@585") == CommandResult {
      stdout: """
        Ingredient       Karat  Fineness  On hand  Weigh out
        Scrap           14.04k       585    20.00      10.00
        Fine gold     23.9976k     999.9                0.00
        Master alloy        0k         0                0.00

        Weight: 10.00, exactly the target
        Purity: 14.04k (585 fine), exactly the target

        """,
    }

    expect run_command("-w 20 -k 91.6% --step 0.01 -f 999.9 -s 5@18k") == CommandResult {
      stdout: """
        Ingredient       Karat  Fineness  On hand  Weigh out
        Scrap              18k       750     5.00       5.00
        Fine gold     23.9976k     999.9               14.58
        Master alloy        0k         0                0.42

        Weight: 20.00, exactly the target
        Purity: 21.994k (916.427 fine), which is 0.01k over the target

        """,
    }

    expect run_command("-w 10 -k 0.75k --step 0.01 -f 999.9") == CommandResult {
      stdout: """
        Ingredient       Karat  Fineness  On hand  Weigh out
        Fine gold     23.9976k     999.9                0.32
        Master alloy        0k         0                9.68

        Weight: 10.00, exactly the target
        Purity: 0.767k (31.996 fine), which is 0.017k over the target

        """,
    }
  })
}

test "a purity of 1k, 1% or pure gold is good for every option" with scenarios {
  (purity, karats) =
    each(("1k", "1k"), ("1%", "0.24k"), ("24k", "24k"), ("100%", "24k"), ("1000", "24k"))

  with_tool(() => {
    run = run_command("-w 10 -k {purity} --step 0.01 -f {purity} -s 5@{purity}")
    expect run.exit_code == 0
    expect run == run_command("-w 10 -k {karats} --step 0.01 -f {karats} -s 5@{karats}")
  })
}

test "scrap that's typed as 916 isn't counted as 22k, which is richer" with scenarios {
  job = "-w 11 -k 18 --step 0.01 -f 999.9 --stamp"
  with_tool(() => {
    expect run_command("{job} -s 20@916") == CommandResult {
      stdout: """
        Ingredient       Karat  Fineness  On hand  Weigh out
        Scrap          21.984k       916    20.00       9.01
        Fine gold     23.9976k     999.9                0.00
        Master alloy        0k         0                1.99

        Weight: 11.00, exactly the target
        Purity: 18.006k (750.287 fine), which is 0.006k over the target; stamp it 750

        """,
    }

    expect run_command("{job} -s 20@22k").stdout
      .contains("Scrap              22k   916.666    20.00       9.00\n")
  })
}

test "a wrong target is told the forms" with scenarios {
  target = each("0", "0k", "0%", "0.000", "24.000001", "100", "1000.001", "24.1k", "100.1%", "gold")
  stderr = "melt: --karat: expected a karat above 0, such as 18, 18k, 750, 75% or 0.750 "
    + "(up to 24k, in millionths), but got \"{target}\"\n"
  with_tool(() => {
    expect run_command("-w 10 -k {target} --step 0.01 -f 999.9")
      == CommandResult { exit_code: 2, stderr }
  })
}

test "a bare 1 is a wrong option that asks for a unit" with scenarios {
  one = each("1", "1.0", "1.000", "1.", "01", "+1", "10e-1", "0.1e1", "1.00000000")
  unit = "expected a k for karats or a % for percent"
  with_tool(() => {
    expect_invalid("{ten_of_18k} -s 5@{one}", "melt: --scrap 5@{one}: {unit}")
    expect_invalid("-w 10 -k 18 --step 0.01 -f {one}", "melt: --fine-gold: {unit}")
    expect_invalid(
      "-w 10 -k {one} --step 0.01 -f 999.9",
      "melt: --karat: {unit} (the forms are 18, 18k, 750, 75% and 0.750)",
    )
  })
}
