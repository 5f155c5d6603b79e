// The limit on copying comments, on each side of its two numbers.
import server/scenarios { CommandResult, run_command }
import ../main { expect_report, read_tree, with_tree }

fn notes(count: Int) -> Text { List.filled_by(count, n => "# note {n + 1}\n").join("") }

// Most of the city's zones pay 6, so its own line goes down to each of the `heirs` others.
fn outvoted_city(city: Str, text: Str, heirs: Int) -> List<(Text, Text)> {
  var files: List<(Text, Text)> = [("{city}.conf", text)]
  for n in 0..heirs { files.push(("{city}/a{n}.conf", "")) }
  for n in 0..=heirs { files.push(("{city}/b{n}.conf", "fee = 6\n")) }
  files
}

fn too_many_comments(line: Str) -> CommandResult {
  problem =
    "this setting has more than 20 comment lines, which would go to more than 20 other lines"
  advice = "shorten the comments, or put a blank line below them"
  CommandResult { exit_code: 1, stderr: "hoist: {line}: {problem}: {advice}\n" }
}

test "21 comment lines aren't given to 21 other lines" with scenarios {
  files = Map.of_pairs(outvoted_city("us/nyc", "{notes(21)}fee = 5\n", 21))
  with_tree(files, () => {
    for options in ["--write", "", "--diff", "--write --diff --unset --prune"] {
      expect run_command("rides {options}") == too_many_comments("us/nyc.conf:22")
    }

    expect read_tree() == files
  })
}

test "comments may move if they have 20 lines, 20 heirs or a blank line below them" with scenarios {
  files = Map.of_pairs(
    outvoted_city("us/nyc", "{notes(20)}fee = 5  # beside\n", 21)
      + outvoted_city("uk/lon", "{notes(21)}fee = 5\n", 20)
      + outvoted_city("fr/paris", "{notes(21)}\nfee = 5\n", 21)
  )

  with_tree(files, () => {
    expected = """
      Setting  Before  After  Saved
      fee          68     65      3

      Saved 3 of 68 setting lines, changing 130 files.
      """

    expect_report("rides --write", expected)
  })
}
