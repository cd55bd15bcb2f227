// How `failures` and `--like` group the items that went wrong.
import server/scenarios { run_command }
import ./helpers { expect_counts, fail_with, sit, with_list }

with scenarios

test "failures are grouped by similar message, with the largest group first" {
  with_list(["ann", "bo", "cy", "di", "ed", "flo", "gil"], () => {
    fail_with("ann", "HTTP 503 after 12ms", code: 75)
    for name in ["bo", "cy", "di", "ed"] { fail_with(name, "looking\nno user {name}") }
    fail_with("flo", "HTTP 404 after 7ms\u{7}")
    expect sit("--for 5s").stderr.contains("looking\nno user bo\nbatchrun: bo: failed")
    expect run_command("failures job").stdout == """
      4 failed: exit code 1: no user *
          bo: no user bo
          cy: no user cy
          di: no user di
          and 1 more
      1 pending: exit code 75: HTTP 503 after *
          ann: HTTP 503 after 12ms
      1 failed: exit code 1: HTTP 404 after *
          flo: HTTP 404 after 7ms\u{FFFD}

      """
  })
}

test "ids that look like error codes don't split a group" {
  with_list(["7", "8", "9"], () => {
    for id in ["7", "8", "9"] { fail_with(id, "error: {id} not found") }
    expect sit().exit_code == 1
    expect run_command("failures job").stdout.starts_with("3 failed: exit code 1: error: * not")
    expect run_command("redo job --like 7").stdout == "3 items will run in the next sitting\n"
  })
}

test "an item that's a word of the message by chance stays in its group" {
  with_list(["de", "no", "in"], () => {
    for country in ["de", "no", "in"] { fail_with(country, "no data in feed") }
    expect sit().exit_code == 1
    expect run_command("list job --like {each("de", "no")}").stdout == "de\nno\nin\n"
  })
}

test "structured errors are told apart by the fields that say what went wrong" {
  with_list(["ann", "bo", "cy", "di", "ed", "flo", "gus", "hal", "ivy", "jo", "kim", "lee"], () => {
    fail_with("ann", `{"error":"rate limited","id":17,"user":"ann"}`)
    fail_with("bo", `{"error":"account closed","id":18,"user":"bo"}`)
    fail_with("cy", `{"error":"rate limited","id":2041,"user":"Cyrus"}`)
    fail_with("di", "request failed status=503 took=12ms")
    fail_with("ed", "request failed status=404 took=12ms")
    fail_with("flo", "request failed status=503 took=340ms")
    fail_with("gus", `level=error msg="no account for gus after 3 tries" host="east"`)
    fail_with("hal", `level=error msg="no account for hal after 12 tries" host="west"`)
    fail_with("ivy", `level=error msg="connection refused" host="east"`)
    fail_with("jo", `error: "red" is unknown`)
    fail_with("kim", `error: "blue" is unknown`)
    expect sit().exit_code == 1
    for (example, group) in [("ann", "ann\ncy\n"), ("di", "di\nflo\n"), ("jo", "jo\nkim\n")] {
      expect run_command("list job --like {example}").stdout == group
    }

    expect run_command("failures job").stdout.lines().filter(line => not line.starts_with(" ")) == [
      `2 failed: exit code 1: {"error":"rate limited","*":"*","*":"*"}`,
      `2 failed: exit code 1: request failed status=503 took=*`,
      `2 failed: exit code 1: level=error msg="no account for * after * tries" host=*`,
      `2 failed: exit code 1: error: "*" is unknown`,
      `1 failed: exit code 1: {"error":"account closed","*":"*","*":"*"}`,
      `1 failed: exit code 1: request failed status=404 took=*`,
      `1 failed: exit code 1: level=error msg="connection refused" host=*`,
    ]

    expect run_command("redo job --like gus").stdout == "2 items will run in the next sitting\n"
    expect_counts(done: 1, pending: 2, failed: 9)
  })
}

test "one cause makes one group, however the item is quoted" {
  with_list(["ann", "cy", "bo", "Ann Lee", "di", "O'Brien"], () => {
    fail_with("ann", "cat: ann: No such file")
    fail_with("bo", "cat: ‘bo’: No such file")
    fail_with("Ann Lee", "cat: 'Ann Lee': No such file")
    fail_with("O'Brien", `cat: "O'Brien": No such file`)
    for item in ["cy", "di"] { fail_with(item, "cat: ‘{item}’: Permission denied") }
    expect sit().exit_code == 1
    expect run_command("list job --like ann").stdout == "ann\nbo\nAnn Lee\nO'Brien\n"
    expect run_command("list job --like cy").stdout == "cy\ndi\n"
    expect run_command("failures job").stdout.lines().filter(line => not line.starts_with(" ")) == [
      "4 failed: exit code 1: cat: *: No such file",
      "2 failed: exit code 1: cat: *: Permission denied",
    ]
  })
}
