// Examples of a target that's out of reach. Those with pieces are in pieces.tests.
import server/scenarios { CommandResult, run_command }
import ../main { with_tool }

test "a target that's out of reach exits with 1, and prints no recipe" with scenarios {
  stderr = "melt: can't make 10.00 of 24k: the fine gold is only 23.9976k, and no weighable scrap "
    + "is pure enough. The richest weighable mix of 10.00 or more is 23.997k (999.9 fine).\n"
  with_tool(() => {
    expect run_command("-w 10 -k 24 --step 0.01 -f 999.9") == CommandResult { exit_code: 1, stderr }
  })
}

test "a refusal blames the scale when there's enough pure scrap" with scenarios {
  reason = "the scrap that's pure enough falls short when it's weighed in whole scale steps"
  with_tool(() => {
    ounce = "-w 31.1035 -k 24 --step 0.01 -f 999.9"
    expect run_command("{ounce} -s 31.1035@24k") == CommandResult {
      exit_code: 1,
      stderr: "melt: can't make 31.1035 of 24k: the fine gold is only 23.9976k, and {reason}. "
        + "The richest weighable mix of 31.1035 or more is 23.999k (999.999 fine).\n",
    }

    expect run_command("{ounce} -s 15.559@24k -s 15.559@24k").stderr.contains(reason)

    // Here there's really too little, and poorer scrap doesn't count.
    expect run_command("{ounce} -s 31.103499@24k -s 5@22k").stderr
      .contains("too little of the scrap is pure enough")
  })
}

test "a refusal says what weight its richest mix is for, as a lighter one may be richer"
    with scenarios {
  with_tool(() => {
    materials = "-k 23.9 --step 0.01 -f 995 -s 10@999.9"
    expect run_command("-w 50 {materials}").exit_code == 0
    expect run_command("-w 100 {materials}").stderr
      .ends_with("The richest weighable mix of 100.00 or more is 23.891k (995.49 fine).\n")
  })
}
