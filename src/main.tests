// These tests run the real main on a simulated machine. The rest are in command/, with a file for
// each subject, and share the helpers below.
import server/scenarios { CommandResult, run_command, start_command }

pub fn with_tool(scene: fn()) { scenarios.run(main, autostart: false, scene) }

pub const ten_of_18k = "--weight 10 --karat 18 --step 0.01 --fine-gold 999.9"

pub fn expect_invalid(arguments: Str, message_start: Str) {
  run = run_command(arguments)
  expect run.exit_code == 2 and run.stdout == ""
  expect run.stderr.first_bytes(message_start.size) == message_start
}

test "prints a recipe" with scenarios {
  stdout = """
    Ingredient       Karat  Fineness  On hand  Weigh out
    Scrap           14.04k       585     4.20       4.20
    Scrap               9k       375     1.00       1.00
    Fine gold     23.9976k     999.9                4.67
    Master alloy        0k         0                0.13

    Weight: 10.00, exactly the target
    Purity: 18.003k (750.153 fine), which is 0.003k over the target

    """
  with_tool(() => {
    expect run_command("{ten_of_18k} --scrap 4.2@585 --scrap 1@9k") == CommandResult { stdout }
    expect run_command("-w 10 -k 18k --step .01 -f 99.99% -s 1@375 -s 4.2@0.585")
      == CommandResult { stdout }
  })
}

test "a reader that goes away ends the tool with 141" with scenarios {
  with_tool(() => {
    process = start_command(ten_of_18k)
    process.close_output()
    expect process.wait_for_exit(1m) == 141
  })
}
