// --withdrawn, and the second turn.
import server/scenarios { CommandResult, run_command }
import /src/main {
  expect_offers, farm_and_elm, field_and_depot, refusal, replace_in, two_streets, with_study,
  write_applications,
}

fn approved_for(name: Str, command: Str) -> Text {
  report = run_command(command).stdout
  row = report.lines().first_where(line => line.starts_with(name)) else panic("it has a row")
  row.words().list()[3]
}

test "a withdrawal frees room, and changes nobody else's answer" with scenarios {
  expected = """
    Modeled 7 hours at 7 nodes fed from sub, with voltage limits of 0.95 and 1.05 pu.
    Warning: that is less than a year, and other hours may leave less room.

    Application  Node    Asked kW  Approved kW  Limiting hour  Limit
    A-1          elm-1         12            0                 withdrawn, gave back 12 kW
    A-2          elm-2         70           56  12:00          high voltage, 1.05026 pu, at elm-2 (line E2)
    A-3          mill-1        20            5  12:00          high voltage, 1.05001 pu, at elm-2 (line E2)
    A-4          elm-1        7.6            0  12:00          high voltage, 1.05022 pu, at elm-2 (line E2)

    Street      Weakest node  Room kW  Limiting hour  Limit
    Elm Street  elm-2               6  12:00          high voltage, 1.05042 pu, at elm-2 (line E2)
    Mill Lane   mill-1             55  12:00          overload, 100.17%, on transformer T2
    Streets share equipment, so their rooms don't add up.

    With the approvals       Value  Hour   Where
    Highest voltage     1.04693 pu  12:00  elm-2 (line E2)
    Lowest voltage      0.99817 pu  20:00  mill-1 (line M1)
    Heaviest loading        33.50%  12:00  line E2

    """

  with_study(two_streets, () => {
    expect run_command("s --withdrawn A-1") == CommandResult { stdout: expected }
  })
}

test "an application that was cut can withdraw, and an hour in detail leaves it out"
    with scenarios {
  expected = """
    Modeled 7 hours at 7 nodes fed from sub, with voltage limits of 0.95 and 1.05 pu.
    Warning: that is less than a year, and other hours may leave less room.

    Application  Node    Asked kW  Approved kW  Limiting hour  Limit
    A-1          elm-1         12           12
    A-2          elm-2         70            0                 withdrawn, gave back 56 kW
    A-3          mill-1        20            5  12:00          high voltage, 1.05001 pu, at elm-2 (line E2)
    A-4          elm-1        7.6            0  12:00          high voltage, 1.05022 pu, at elm-2 (line E2)

    Street      Weakest node  Room kW  Limiting hour  Limit
    Elm Street  elm-2              56  12:00          high voltage, 1.05047 pu, at elm-2 (line E2)
    Mill Lane   mill-1             55  12:00          overload, 100.34%, on transformer T2
    Streets share equipment, so their rooms don't add up.

    With the approvals       Value  Hour   Where
    Highest voltage     1.02178 pu  12:00  elm-1 (line E1)
    Lowest voltage      0.99817 pu  20:00  mill-1 (line M1)
    Heaviest loading        28.69%  20:00  transformer T2

    With the approvals, in hour 12:00:
    Node    Approved kW     Voltage  Loading  Fed by
    cross             0  1.02035 pu    0.22%  line trunk
    green             0  1.02054 pu    2.61%  transformer T1
    farm              0  1.01049 pu    3.57%  transformer T2
    elm-1            12  1.02178 pu    4.71%  line E1
    mill-1            5  1.01065 pu    1.29%  line M1
    elm-2             0  1.02122 pu    1.30%  line E2

    """

  with_study(two_streets, () => {
    expect run_command("s --withdrawn A-2 --hour 12:00") == CommandResult { stdout: expected }
  })
}

test "several can withdraw, in any order, and a name that's given twice counts once"
    with scenarios {
  expected = """
    Modeled 7 hours at 7 nodes fed from sub, with voltage limits of 0.95 and 1.05 pu.
    Warning: that is less than a year, and other hours may leave less room.

    Application  Node    Asked kW  Approved kW  Limiting hour  Limit
    A-1          elm-1         12            0                 withdrawn, gave back 12 kW
    A-2          elm-2         70           56  12:00          high voltage, 1.05026 pu, at elm-2 (line E2)
    A-3          mill-1        20            5  12:00          high voltage, 1.05001 pu, at elm-2 (line E2)
    A-4          elm-1        7.6            0                 withdrawn, gave back 0 kW

    Street      Weakest node  Room kW  Limiting hour  Limit
    Elm Street  elm-2               6  12:00          high voltage, 1.05042 pu, at elm-2 (line E2)
    Mill Lane   mill-1             55  12:00          overload, 100.17%, on transformer T2
    Streets share equipment, so their rooms don't add up.

    With the approvals       Value  Hour   Where
    Highest voltage     1.04693 pu  12:00  elm-2 (line E2)
    Lowest voltage      0.99817 pu  20:00  mill-1 (line M1)
    Heaviest loading        33.50%  12:00  line E2

    """

  with_study(two_streets, () => {
    expect run_command("s --withdrawn A-4 --withdrawn A-1 --withdrawn A-4")
      == CommandResult { stdout: expected }
  })
}

test "a network that already fails prints the same with a withdrawal" with scenarios {
  expected = """
    Modeled 7 hours at 7 nodes fed from sub, with voltage limits of 0.95 and 1.01 pu.
    Warning: that is less than a year, and other hours may leave less room.

    The network fails without any new solar, so nothing can be approved:
    12:00  high voltage, 1.01961 pu, at cross (line trunk)

    Application  Node    Asked kW  Approved kW  Limiting hour  Limit
    A-1          elm-1         12            0  12:00          high voltage, 1.01961 pu, at cross (line trunk)
    A-2          elm-2         70            0  12:00          high voltage, 1.01961 pu, at cross (line trunk)
    A-3          mill-1        20            0  12:00          high voltage, 1.01961 pu, at cross (line trunk)
    A-4          elm-1        7.6            0  12:00          high voltage, 1.01961 pu, at cross (line trunk)

    Street      Weakest node  Room kW  Limiting hour  Limit
    Elm Street                      0  12:00          high voltage, 1.01961 pu, at cross (line trunk)
    Mill Lane                       0  12:00          high voltage, 1.01961 pu, at cross (line trunk)
    Streets share equipment, so their rooms don't add up.

    With the approvals       Value  Hour   Where
    Highest voltage     1.01961 pu  12:00  cross (line trunk)
    Lowest voltage      0.99817 pu  20:00  mill-1 (line M1)
    Heaviest loading        28.69%  20:00  transformer T2

    """

  command = "s --min-voltage 0.95 --max-voltage 1.01"
  with_study(two_streets, () => {
    expect run_command("{command} --withdrawn A-2")
      == CommandResult { exit_code: 1, stdout: expected }
    expect run_command("{command} --withdrawn A-2 --flexible 50 --schedule")
      == run_command("{command} --flexible 50 --schedule")
  })
}

test "--withdrawn has to match an application exactly, even if the network fails" with scenarios {
  (name, limit) = (each("a-2", "A-", "A-1,A-2", "elm-1"), each("", " --max-voltage 1.01"))
  with_study(two_streets, () => {
    expect run_command("s --withdrawn A-1 --withdrawn {name}{limit}")
      == refusal("applications.csv: there is no application called {name}")
  })
}

test "an approval that needed the withdrawn solar is cut" with scenarios {
  expected = """
    Modeled 4 hours at 4 nodes fed from sub, with voltage limits of 0.95 and 1.05 pu.
    Warning: that is less than a year, and other hours may leave less room.

    Application  Node   Asked kW  Approved kW  Limiting hour  Limit
    A-1          field       800            0                 withdrawn, gave back 800 kW
    A-2          depot       400          289  12:00          overload, 100.23%, on transformer T2, cut from 295 kW

    Street      Weakest node  Room kW  Limiting hour  Limit
    Field Road  field            1108  12:00          high voltage, 1.05002 pu, at depot (transformer T2)
    Depot Road  depot               0  12:00          overload, 100.23%, on transformer T2
    Streets share equipment, so their rooms don't add up.

    With the approvals       Value  Hour   Where
    Highest voltage     1.01999 pu  12:00  depot (transformer T2)
    Lowest voltage      0.99224 pu  20:00  depot (transformer T2)
    Heaviest loading        99.88%  12:00  transformer T2

    """

  with_study(field_and_depot, () => {
    expect run_command("s --withdrawn A-1") == CommandResult { stdout: expected }
  })
}

test "it's cut even if later solar would make up for the loss" with scenarios {
  expected = """
    Modeled 4 hours at 4 nodes fed from sub, with voltage limits of 0.9 and 1.1 pu.
    Warning: that is less than a year, and other hours may leave less room.

    Application  Node   Asked kW  Approved kW  Limiting hour  Limit
    A-1          field       800            0                 withdrawn, gave back 800 kW
    A-2          depot       293          289  12:00          overload, 100.23%, on transformer T2, cut from 293 kW
    A-3          cross       900          900

    Street      Weakest node  Room kW  Limiting hour  Limit
    Field Road  field            1195  12:00          overload, 100.01%, on transformer T1
    Depot Road  depot               7  12:00          overload, 100.17%, on transformer T2
    Streets share equipment, so their rooms don't add up.

    With the approvals       Value  Hour   Where
    Highest voltage     1.04532 pu  12:00  depot (transformer T2)
    Lowest voltage      0.99224 pu  20:00  depot (transformer T2)
    Heaviest loading        97.46%  12:00  transformer T2

    """

  with_study(field_and_depot, () => {
    replace_in("s/applications.csv", "depot,400", "depot,293\nA-3,cross,900")
    expect run_command("s --min-voltage 0.9 --max-voltage 1.1 --withdrawn A-1")
      == CommandResult { stdout: expected }
  })
}

// The farm's export draws reactive power through Main, which lowers the voltage on the other
// feeder.
test "a withdrawal can cut an approval for high voltage" with scenarios {
  expected = """
    Modeled 2 hours at 5 nodes fed from sub, with voltage limits of 0.95 and 1.05 pu.
    Warning: that is less than a year, and other hours may leave less room.

    Application  Node   Asked kW  Approved kW  Limiting hour  Limit
    A-1          field      5000            0                 withdrawn, gave back 5000 kW
    A-2          elm        1000          779  12:00          high voltage, 1.05001 pu, at elm (transformer T1), cut from 823 kW

    Street      Weakest node  Room kW  Limiting hour  Limit
    Elm Street  elm                 0  12:00          high voltage, 1.05001 pu, at elm (transformer T1)
    Streets share equipment, so their rooms don't add up.

    With the approvals       Value  Hour   Where
    Highest voltage     1.04999 pu  12:00  elm (transformer T1)
    Lowest voltage      1.01919 pu  20:00  elm (transformer T1)
    Heaviest loading        66.20%  12:00  transformer T1

    """

  with_study(farm_and_elm, () => {
    expect run_command("s --withdrawn A-1") == CommandResult { stdout: expected }
  })
}

// A-1 raises the voltage at T2, which lowers its current. A-2's 61 kW load it to 99.95% with that
// help, and only 60 kW fit without.
test "a withdrawal that would leave an approval beyond a limit gets a report, with any option"
    with scenarios {
  options = each("", " --hour 20:00", " --flexible 50", " --flexible 50 --schedule")
  with_study(two_streets, () => {
    replace_in("s/transformers.csv", "farm,50,", "farm,50.1,")
    write_applications("A-1,elm-1,60\nA-2,mill-1,70\n")
    for names in ["A-1", "A-2", "A-1 --withdrawn A-2"] {
      expect run_command("s --withdrawn {names}{options}").exit_code == 0
    }

    expect run_command("s --withdrawn A-1").stdout
      .contains(" 60  12:00          overload, 100.19%, on transformer T2, cut from 61 kW\n")
  })
}

test "a second withdrawal can undo the cut that the first one caused" with scenarios {
  expected = """
    Modeled 4 hours at 4 nodes fed from sub, with voltage limits of 0.95 and 1.05 pu.
    Warning: that is less than a year, and other hours may leave less room.

    Application  Node   Asked kW  Approved kW  Limiting hour  Limit
    A-1          field       800            0                 withdrawn, gave back 800 kW
    A-2          depot       100            0                 withdrawn, gave back 100 kW
    A-3          depot       400          195  12:00          overload, 100.15%, on transformer T2

    Street      Weakest node  Room kW  Limiting hour  Limit
    Field Road  field            1165  12:00          overload, 100.03%, on transformer T1
    Depot Road  depot              94  12:00          overload, 100.23%, on transformer T2
    Streets share equipment, so their rooms don't add up.

    With the approvals       Value  Hour   Where
    Highest voltage     1.01351 pu  12:00  depot (transformer T2)
    Lowest voltage      0.99224 pu  20:00  depot (transformer T2)
    Heaviest loading        67.14%  12:00  transformer T2

    """

  with_study(field_and_depot, () => {
    write_applications("A-1,field,800\nA-2,depot,100\nA-3,depot,400\n")
    expect approved_for("A-3", "s") == "195"
    expect approved_for("A-3", "s --withdrawn A-1") == "189"
    expect run_command("s --withdrawn A-1 --withdrawn A-2") == CommandResult { stdout: expected }
  })
}

test "a second turn can keep a whole request, make a cut, and keep an earlier cut" with scenarios {
  expected = """
    Modeled 4 hours at 4 nodes fed from sub, with voltage limits of 0.95 and 1.05 pu.
    Warning: that is less than a year, and other hours may leave less room.

    Application  Node   Asked kW  Approved kW  Limiting hour  Limit
    A-1          field       800            0                 withdrawn, gave back 800 kW
    A-2          depot     100.5          100
    A-3          depot       400          189  12:00          overload, 100.23%, on transformer T2, cut from 195 kW
    A-4          field       900          292  12:00          high voltage, 1.05000 pu, at depot (transformer T2)

    Street      Weakest node  Room kW  Limiting hour  Limit
    Field Road  field             816  12:00          high voltage, 1.05002 pu, at depot (transformer T2)
    Depot Road  depot               2  12:00          overload, 100.11%, on transformer T2
    Streets share equipment, so their rooms don't add up.

    With the approvals       Value  Hour   Where
    Highest voltage     1.02829 pu  12:00  depot (transformer T2)
    Lowest voltage      0.99224 pu  20:00  depot (transformer T2)
    Heaviest loading        99.08%  12:00  transformer T2

    With the approvals, in hour 12:00:
    Node   Approved kW     Voltage  Loading  Fed by
    cross            0  1.01633 pu   13.19%  line trunk
    field          292  1.01877 pu   25.50%  transformer T1
    depot          289  1.02829 pu   99.08%  transformer T2

    """

  with_study(field_and_depot, () => {
    write_applications("A-1,field,800\nA-2,depot,100.5\nA-3,depot,400\nA-4,field,900\n")
    expect run_command("s --withdrawn A-1 --hour 12:00") == CommandResult { stdout: expected }
  })
}

test "the offers are made on top of the approvals that remain" with scenarios {
  expected = """
    Flexible offer  Node    Extra kW  Hours off  Lost kWh    Lost  With 1 kW more  Limiting hour  Limit
    A-2             elm-2         14          1      12.6  25.00%                  12:00          high voltage, 1.05389 pu, at elm-2 (line E2)
    A-3             mill-1        15          1      12.0  22.22%                  14:00          high voltage, 1.05005 pu, at elm-2 (line E2)
    A-4             elm-1          7          1       5.6  22.22%                  14:00          high voltage, 1.05107 pu, at elm-2 (line E2)
    Approvals come first, so a later one can shrink these offers.

    With the offers        Value  Hour   Where
    Highest voltage   1.04949 pu  14:00  elm-2 (line E2)
    Lowest voltage    0.99817 pu  20:00  mill-1 (line M1)
    Heaviest loading      36.96%  14:00  line E2

    """

  with_study(two_streets, () => { expect_offers("s --withdrawn A-1", "50", expected) })
}

test "a withdrawn application has no offer, and isn't in the schedule" with scenarios {
  command = "s --withdrawn A-3 --withdrawn A-1 --flexible 50"
  with_study(two_streets, () => {
    expect run_command("{command} --schedule")
      == CommandResult { stdout: "application,hour,lost_kwh\nA-2,12:00,12.600\nA-4,14:00,5.600\n" }
    expect run_command(command).stdout.lines().count(line => line.starts_with("A-3 ")) == 1
  })
}

test "what a withdrawal cuts counts as refused, for an offer" with scenarios {
  expected = """
    Modeled 4 hours at 4 nodes fed from sub, with voltage limits of 0.95 and 1.05 pu.
    Warning: that is less than a year, and other hours may leave less room.

    Application  Node   Asked kW  Approved kW  Limiting hour  Limit
    A-1          field       800            0                 withdrawn, gave back 800 kW
    A-2          depot       293          289  12:00          overload, 100.23%, on transformer T2, cut from 293 kW

    Street      Weakest node  Room kW  Limiting hour  Limit
    Field Road  field            1108  12:00          high voltage, 1.05002 pu, at depot (transformer T2)
    Depot Road  depot               0  12:00          overload, 100.23%, on transformer T2
    Streets share equipment, so their rooms don't add up.

    With the approvals       Value  Hour   Where
    Highest voltage     1.01999 pu  12:00  depot (transformer T2)
    Lowest voltage      0.99224 pu  20:00  depot (transformer T2)
    Heaviest loading        99.88%  12:00  transformer T2

    Flexible offer  Node   Extra kW  Hours off  Lost kWh    Lost  With 1 kW more  Limiting hour  Limit
    A-2             depot         4          1       3.6  45.00%                  12:00          overload, 101.27%, on transformer T2
    Approvals come first, so a later one can shrink these offers.

    With the offers        Value  Hour   Where
    Highest voltage   1.01999 pu  12:00  depot (transformer T2)
    Lowest voltage    0.99224 pu  20:00  depot (transformer T2)
    Heaviest loading      99.88%  12:00  transformer T2

    """

  with_study(field_and_depot, () => {
    replace_in("s/applications.csv", "depot,400", "depot,293")
    expect run_command("s --withdrawn A-1 --flexible 50") == CommandResult { stdout: expected }
  })
}

test "the schedule has the kilowatts that were cut at both turns" with scenarios {
  expected = "application,hour,lost_kwh\nA-3,12:00,189.900\nA-3,15:00,126.600\n"
  with_study(field_and_depot, () => {
    write_applications("A-1,field,800\nA-2,depot,100\nA-3,depot,400\n")
    expect run_command("s --withdrawn A-1 --flexible 80 --schedule")
      == CommandResult { stdout: expected }
  })
}
