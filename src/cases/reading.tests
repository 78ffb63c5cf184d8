// Which input is refused, and which only looks as if it should be.
import server/scenarios { CommandResult, run_command, write_file }
import ./command { expect_report, with_tool }

fn refusal(message: Str) -> CommandResult {
  CommandResult { exit_code: 2, stderr: "paperwork: {message}\n" }
}

test "input that can't be used ends with 2" with scenarios {
  with_tool(() => {
    expect run_command("x") == refusal("\"x\": no such file or folder")
    expect run_command("", input: "start: a") == refusal("there's no \"end:\" line")
    expect run_command("", input: "start: a\nend: 0 x b")
      == refusal("line 2: a count has to be from 1 to 9,223,372,036,854,775,807")

    expect run_command("", input: "start: a + b\nend: z\ns: a -> 9223372036854775807 x b")
      == refusal("a shipment can hold more copies of a document than can be counted")

    shift_jis: List<u8> = [0x8a, 0x4a, 0x8e, 0x6e]
    write_file("old", shift_jis)
    expect run_command("old") == refusal("the workflow has to be saved as UTF-8")
    expect run_command("--help").stdout.contains("usage")
  })
}

test "a Japanese count isn't taken for one paper" with scenarios {
  bills = """
    開始：注文書
    終了：完了届
    船積：注文書→船荷証券３通
    完了：船荷証券３通→完了届
    """
  photos = """
    開始：注文書
    終了：完了届
    検品：注文書→写真（二枚）
    完了：写真（二枚）→完了届
    """
  expected =
    refusal(`line 3: write a count as "3 x invoice", and a name with a number as "40ft list"`)
  with_tool(() => {
    expect run_command("", input: bills) == expected
    expect run_command("", input: photos) == expected
  })
}

test "other Japanese names may have numbers, and a step's may end in a count" with scenarios {
  input = """
    開始：注文書
    終了：完了届
    発行3通：注文書→船荷証券×3＋第2通知＋控え営業2部
    完了：船荷証券×3＋第2通知＋控え営業2部→完了届
    """
  stdout = """
    The workflow has 5 documents and 2 steps.

    Every step conserves:
      3 x 注文書 + 3 x 完了届 + 船荷証券 = 3
      注文書 + 完了届 + 第2通知 = 1
      注文書 + 完了届 + 控え営業2部 = 1

    Simplified it to 1 step, and explored 2 states.

    SOUND: closing always stays possible, and leaves nothing behind.

    """
  expect_report(input, 0, stdout)
}

test "a step that's numbered with # isn't taken for a comment" with scenarios {
  input = "start: order\nend: file\nclose: order -> file\n＃２ lose: order -> slip\n"
  with_tool(() => {
    expect run_command("", input: input)
      == refusal("line 4: remove the # for a step, or put a space after it for a comment")
  })
}

test "other comments may have numbers or look like steps" with scenarios {
  input = """
    start: order
    end: file
    close: order -> file
    # 2 lose: order -> slip
    #mislay: order -> slip
    #3 was dropped: see the manual
    """
  stdout = """
    The workflow has 2 documents and 1 step.

    Every step conserves:
      order + file = 1

    Simplified it to 1 step, and explored 2 states.

    SOUND: closing always stays possible, and leaves nothing behind.

    """
  expect_report(input, 0, stdout)
}

test "an arrow with a stroke attached is refused" with scenarios {
  with_tool(() => {
    expect run_command("", input: "start: order\nend: file\nclose: order --> file\n")
      == refusal(`line 3: a step needs one plain arrow, as in "step name: needs -> gives"`)
  })
}

test "endings that clash are refused" with scenarios {
  mixed = """
    start: contract
    end cancelled: void notice
    cancel: contract -> void notice
    end: receipt
    collect: contract -> receipt
    """
  same = """
    start: contract
    end paid: receipt + 2 x BL
    end settled: BL + Receipt + BL
    collect: contract -> receipt + 2 x BL
    """
  with_tool(() => {
    expect run_command("", input: mixed)
      == refusal(`line 4: a workflow has either one plain "end:" or named endings, but not both`)
    expect run_command("", input: same)
      == refusal("line 3: an earlier ending has the same documents and counts")
  })
}
