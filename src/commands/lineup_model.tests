// Compares build and check with a plain model of a range whose machines come and go.
import server/scenarios { read_file_bytes, run_command, write_file }
import ./tool { expect_output, passed, with_tool }

// The cases are in the order of their files.
type Machine = duo | pro | solo
type Lineup { first: Machine, second: Machine? }
type Lineups = List<Lineup> where it.size <= 6
type Shipment { editions: List<Int> = [], contents: List<u8>? = none }

// Each edition lists only a button of its own, so the earlier ones have to be remembered.
fn manual_for(machines: [Machine], number: Int) -> Text {
  models = machines.map(machine => "@model {machine.name}: M\n").join("")
  "@manual M\n@edition {number}\n{models}@topic t: T\n@button {number}"
}

fn for_all(machines: [Machine], pattern: Str) -> Text {
  machines.map(machine => pattern.replace("%", machine.name)).join("")
}

fn expect_lineups(lineups: [Lineup]) {
  var shipments = Map<Machine, Shipment>(), last = List<Machine>()
  for number, lineup in lineups {
    machines = Machine.all.filter(each => each == lineup.first or each == lineup.second)
    staying = machines.filter(each => last.has(each))
    returning = machines.filter(each => shipments.has(each) and not last.has(each))
    new = machines.filter(each => not shipments.has(each))
    leaving = last.filter(each => not machines.has(each))
    named = for_all(new, " --new-model %")

    write_file("manual", manual_for(machines, number))
    baseline = if number == 0 { "--first-edition" } else { "--shipped v{number - 1}{named}" }
    built = run_command("build manual {baseline} --out v{number}")
    expect built.exit_code == 0
    expect built.stdout.lines()[machines.size..]
      == for_all(leaving, "%.hlp: not built, since the manual no longer has this model\n").lines()

    for machine in machines {
      edit shipment = shipments.get_or_insert(machine, Shipment {})
      shipment.editions.push(number)
      shipment.contents = read_file_bytes("v{number}/{machine.name}.hlp")
      expect run_command("buttons v{number}/{machine.name}.hlp").stdout
        == shipment.editions.map(button => "{button}  T [t]\n").join("")
    }

    for machine in Machine.all {
      expect read_file_bytes("v{number}/discontinued/{machine.name}.hlp")
        == if machines.has(machine) { none } else { shipments.get(machine)?.contents }
    }

    if number > 0 {
      added = "%: button {number} is new, and opens 't'\n"
      changes = last.map(
        each => for_all(
          [each],
          if staying.has(each) { added } else { "%: the model is discontinued\n" },
        )
      )
      expect_output(
        "check v{number - 1} v{number}{named}{for_all(leaving, " --discontinued %")}",
        changes.join("")
          + for_all(returning, added)
          + for_all(new, "%: the model is new\n")
          + passed,
      )
    }

    last = machines
  }
}

test "however models come and go, each has every button that it ever shipped" (lineups: Lineups)
    with scenarios {
  with_tool(() => expect_lineups(lineups))
}

test "a model can stay out for several editions, and leave again" with scenarios {
  lineups = [Machine.solo, :duo, :duo, :pro, :solo, :duo, :solo]
  with_tool(() => expect_lineups(lineups.map(first => Lineup { first, second: none })))
}
