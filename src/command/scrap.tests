// Examples of recipes with no pieces.
import server/scenarios { CommandResult, run_command }
import ../main { with_tool }

test "rich and poor lots are blended, starting with those nearest the target" with scenarios {
  stdout = """
    Ingredient       Karat  Fineness  On hand  Weigh out
    Scrap              22k   916.666    50.00       2.53
    Scrap           14.04k       585     3.00       3.00
    Scrap              10k   416.666     2.00       2.00
    Scrap               9k       375    50.00       2.47
    Fine gold     23.9976k     999.9                0.00
    Master alloy        0k         0                0.00

    Weight: 10.00, exactly the target
    Purity: 14.001k (583.375 fine), which is 0.001k over the target

    """
  with_tool(() => {
    expect run_command("-w 10 -k 14 --step 0.01 -f 999.9 -s 50@22k -s 2@10k -s 50@9k -s 3@585")
      == CommandResult { stdout }
  })
}

test "a weight between two steps is rounded up, and a lot is drawn on in whole steps"
    with scenarios {
  stdout = """
    Ingredient       Karat  Fineness  On hand  Weigh out
    Scrap              22k   916.666      0.0        0.0
    Scrap              14k   583.333     4.25        4.2
    Fine gold     23.9976k     999.9                 5.1
    Master alloy        0k         0                 0.7

    Weight: 10.0, which is 0.05 over the target
    Purity: 18.118k (754.949 fine), which is 0.118k over the target

    """
  with_tool(() => {
    expect run_command("-w 9.95 -k 18 --step 0.1 -f 999.9 -s 4.25@14k -s 0@22k")
      == CommandResult { stdout }
  })
}

test "a weight of exactly one step is good, and so is a lighter lot of scrap" with scenarios {
  stdout = """
    Ingredient    Karat  Fineness  On hand  Weigh out
    Scrap            9k       375     0.05        0.0
    Fine gold       24k      1000                 0.1
    Master alloy     0k         0                 0.0

    Weight: 0.1, exactly the target
    Purity: 24k (1000 fine), which is 6k over the target

    """
  with_tool(() => {
    expect run_command("-w 0.1 -k 750 --step 0.1 -f 1000 -s 0.05@9k") == CommandResult { stdout }
  })
}
