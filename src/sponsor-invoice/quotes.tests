// Runs the command on sheets with ditto marks, other stray quotes and real notes.
import server/scenarios { CommandResult, run_command, write_file }
import ../example { second_appearances }
import ./helpers {
  add_columns, add_row, expect_fee, expect_rows, loss, printed, refusal, replace_on_lines, season,
  win, with_example,
}

fn hidden_row(file: Str, line: Int) -> CommandResult {
  refusal(1, "{file}: line {line}: a quote opens here, and takes a later row into its cell")
}

test "two ditto marks don't hide an appearance that has a typo" with scenarios {
  typo = each("centre,0", "center,")
  with_example(() => {
    add_columns("appearances.csv", "notes", 4, [`"`, `"`])
    replace_on_lines("appearances.csv", [5], "center,0", typo)
    expect run_command(win) == hidden_row("appearances.csv", 4)
  })
}

test "two ditto marks don't hide a minute that has a typo" with scenarios {
  sheet = """
    broadcast,minute,notes,viewers
    TV,0,,2000000
    TV,1,,2400000
    TV,2,",3000000
    TV,3x,",100
    Stream,0,,500000
    """
  with_example(() => {
    write_file("audience.csv", sheet)
    expect run_command(win) == hidden_row("audience.csv", 4)
  })
}

test "a note of two lines isn't taken for ditto marks" with scenarios {
  with_example(() => {
    add_columns("appearances.csv", "notes", 4, [
      "\"replay, slow motion\nchecked twice, by two people\"",
    ])
    expect_rows([("Exposure", "R$ 9.910,00"), ("Fee", "R$ 12.000,00")])
  })
}

const extras = "camera,scene,notes"
const four_strays: List<Text> = [`"wide,,`, `,55","replay`, `,55",`]
const with_dittos: List<Text> = [`",,`, `,55","replay`, `,",`]

test "four stray quotes don't hide appearances" with scenarios {
  with_example(() => {
    add_columns("appearances.csv", extras, 4, each(four_strays, with_dittos))
    expect run_command(loss) == hidden_row("appearances.csv", 4)
  })
}

test "four stray quotes don't hide a season's matches" with scenarios {
  with_example(() => {
    write_file("appearances-3.csv", second_appearances)
    add_row("season.csv", "Round 3,loss,audience.csv,appearances-3.csv")
    expect printed(season).has("Total R$ 25.000,00")

    add_columns("season.csv", extras, 2, four_strays)
    expect run_command(season) == hidden_row("season.csv", 2)
  })
}

test "four stray quotes don't hide audience figures" with scenarios {
  with_example(() => {
    for row in ["Radio,0,1", "Pay TV,0,9"] { add_row("audience.csv", row) }
    add_columns("audience.csv", extras, 5, four_strays)
    expect run_command(loss) == hidden_row("audience.csv", 5)
  })
}

test "a row can have two real notes of several lines" with scenarios {
  notes: List<Text> = [
    "\"wide,\nthen close\",,\"replay, slow motion\nchecked twice, by two people\"",
    `,"55"" screen",`,
  ]
  with_example(() => {
    add_columns("appearances.csv", extras, 4, notes)
    expect_fee("R$ 9.910,00")
  })
}
