// Displaying and searching the keyword index.
import server/scenarios { CommandResult, run_command }
import ./manuals { ship_until_c_joins }
import ./tool { expect_output, ship_first_edition, with_tool }

test "index displays every term, or those that match" with scenarios {
  with_tool(() => {
    ship_first_edition()
    expect_output(
      "index v1/duo.hlp",
      "cleaning\n  Care [care]\n  Steam wand [wand]\nmilk\n  Steam wand [wand]",
    )
    expect_output("index v1/duo.hlp Mil", "milk\n  Steam wand [wand]")
    expect run_command("index v1/solo.hlp milk") == CommandResult {
      exit_code: 1,
      stderr: "helpc: this file has no index term with 'milk' in it\n",
    }
  })
}

test "Masse and Maße are two entries, and a search finds both" with scenarios {
  with_tool(() => {
    ship_until_c_joins()
    for word in ["masse", "maße", "MAẞE"] {
      expect_output(
        "index v2/a.hlp {word}",
        "Masse\n  Gewicht [weight]\n  Daten [data]\nMaße\n  Abmessungen [size]\n  Daten [data]",
      )
    }
  })
}
