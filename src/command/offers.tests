// --flexible and --schedule.
import server/scenarios { CommandResult, run_command, write_file }
import /src/main {
  expect_offers, moor, refusal, replace_in, small_study, two_streets, with_study,
  write_applications,
}

test "the whole report, with offers of all that was refused" with scenarios {
  expected = """
    Modeled 7 hours at 7 nodes fed from sub, with voltage limits of 0.95 and 1.05 pu.
    Warning: that is less than a year, and other hours may leave less room.

    Application  Node    Asked kW  Approved kW  Limiting hour  Limit
    A-1          elm-1         12           12
    A-2          elm-2         70           56  12:00          high voltage, 1.05026 pu, at elm-2 (line E2)
    A-3          mill-1        20            5  12:00          high voltage, 1.05001 pu, at elm-2 (line E2)
    A-4          elm-1        7.6            0  12:00          high voltage, 1.05022 pu, at elm-2 (line E2)

    Street      Weakest node  Room kW  Limiting hour  Limit
    Elm Street  elm-2               0  12:00          high voltage, 1.05047 pu, at elm-2 (line E2)
    Mill Lane   mill-1              0  12:00          high voltage, 1.05001 pu, at elm-2 (line E2)
    Streets share equipment, so their rooms don't add up.

    With the approvals       Value  Hour   Where
    Highest voltage     1.04997 pu  12:00  elm-2 (line E2)
    Lowest voltage      0.99817 pu  20:00  mill-1 (line M1)
    Heaviest loading        39.26%  12:00  line E1

    Flexible offer  Node    Extra kW  Hours off  Lost kWh    Lost  With 1 kW more  Limiting hour  Limit
    A-2             elm-2         14          2      23.8  47.22%                  12:00          high voltage, 1.05689 pu, at elm-2 (line E2)
    A-3             mill-1        15          1      13.5  25.00%                  12:00          high voltage, 1.05060 pu, at elm-2 (line E2)
    A-4             elm-1          7          1       6.3  25.00%                  12:00          high voltage, 1.05173 pu, at elm-2 (line E2)
    Approvals come first, so a later one can shrink these offers.

    With the offers        Value  Hour   Where
    Highest voltage   1.04997 pu  12:00  elm-2 (line E2)
    Lowest voltage    0.99817 pu  20:00  mill-1 (line M1)
    Heaviest loading      39.26%  12:00  line E1

    """

  with_study(two_streets, () => {
    expect run_command("s --flexible 50") == CommandResult { stdout: expected }
  })
}

test "an offer may lose exactly what's allowed" with scenarios {
  expected = """
    Flexible offer  Node    Extra kW  Hours off  Lost kWh    Lost  With 1 kW more  Limiting hour  Limit
    A-2             elm-2          9          1       8.1  25.00%          47.22%  12:00          high voltage, 1.05443 pu, at elm-2 (line E2)
    A-3             mill-1         0          0       0.0   0.00%          47.22%
    A-4             elm-1          0          0       0.0   0.00%          47.22%
    Approvals come first, so a later one can shrink these offers.

    With the offers        Value  Hour   Where
    Highest voltage   1.04998 pu  14:00  elm-2 (line E2)
    Lowest voltage    0.99817 pu  20:00  mill-1 (line M1)
    Heaviest loading      39.26%  12:00  line E1

    """

  with_study(two_streets, () => { expect_offers("s", "25", expected) })
}

test "an offer is 0 if one kilowatt would lose too much" with scenarios {
  expected = """
    Flexible offer  Node    Extra kW  Hours off  Lost kWh   Lost  With 1 kW more  Limiting hour  Limit
    A-2             elm-2          0          0       0.0  0.00%          25.00%
    A-3             mill-1         0          0       0.0  0.00%          25.00%
    Approvals come first, so a later one can shrink these offers.

    With the offers        Value  Hour   Where
    Highest voltage   1.04997 pu  12:00  elm-2 (line E2)
    Lowest voltage    0.99817 pu  20:00  mill-1 (line M1)
    Heaviest loading      39.26%  12:00  line E1

    """

  with_study(two_streets, () => {
    write_applications("A-1,elm-1,12\nA-2,elm-2,70\nA-3,mill-1,20\n")
    expect_offers("s", "24.9", expected)
  })
}

test "an hour in detail has the offers that are on in it" with scenarios {
  expected = """
    Flexible offer  Node    Extra kW  Hours off  Lost kWh    Lost  With 1 kW more  Limiting hour  Limit
    A-1             mill-1         6          1       5.4  25.00%                  12:00          overload, 108.56%, on transformer T2
    A-2             elm-2         18          2      30.6  47.22%                  12:00          high voltage, 1.05879 pu, at elm-2 (line E2)
    A-3             elm-2          8          2      12.8  44.44%          66.67%  12:00          high voltage, 1.05388 pu, at elm-2 (line E2)
    A-4             elm-1          3          2       5.1  47.22%                  12:00          high voltage, 1.05066 pu, at elm-2 (line E2)
    Approvals come first, so a later one can shrink these offers.

    With the offers        Value  Hour   Where
    Highest voltage   1.04990 pu  12:00  elm-2 (line E2)
    Lowest voltage    0.99817 pu  20:00  mill-1 (line M1)
    Heaviest loading      98.48%  12:00  transformer T2

    With the offers, in hour 14:00:
    Node    Running kW     Voltage  Loading  Fed by
    cross            0  1.02443 pu    2.42%  line trunk
    green            0  1.02654 pu   18.12%  transformer T1
    farm             0  1.03406 pu   94.93%  transformer T2
    elm-1            1  1.03552 pu   32.68%  line E1
    mill-1          66  1.03879 pu   34.25%  line M1
    elm-2           65  1.04970 pu   34.21%  line E2

    """

  with_study(two_streets, () => {
    write_applications("A-1,mill-1,66\nA-2,elm-2,75\nA-3,elm-2,9\nA-4,elm-1,4\n")
    expect_offers("s --hour 14:00", "50", expected)
  })
}

test "an offer is off in an hour that doesn't converge with it" with scenarios {
  expected = """
    Flexible offer  Node  Extra kW  Hours off  Lost kWh    Lost  With 1 kW more  Limiting hour  Limit
    A-1             far       3521          1    1760.5  79.37%                  noon           the voltages don't converge
    Approvals come first, so a later one can shrink these offers.

    With the offers        Value  Hour     Where
    Highest voltage   1.05000 pu  noon     far (line long)
    Lowest voltage    1.01108 pu  evening  far (line long)
    Heaviest loading       0.13%  noon     line long

    """

  with_study(moor, () => { expect_offers("s", "80", expected) })
}

test "if nobody is cut, the offers have just a header" with scenarios {
  expected = """
    Flexible offer  Node  Extra kW  Hours off  Lost kWh  Lost  With 1 kW more  Limiting hour  Limit
    Approvals come first, so a later one can shrink these offers.

    With the offers        Value  Hour   Where
    Highest voltage   1.00498 pu  noon   oak (line O)
    Lowest voltage    0.97958 pu  night  elm (line E)
    Heaviest loading      29.17%  night  transformer T

    """

  with_study(small_study, () => {
    write_applications("Cy,oak,5.8\n")
    expect_offers("s", "5", expected)
  })
}

test "an offer is never off in the dark" with scenarios {
  with_study(small_study, () => {
    write_applications("Ann,elm,60\n")
    expect run_command("s --flexible 95 --hour night").stdout
      .contains("\nelm           60  0.97958 pu")
  })
}

test "a network that already fails gets no offers" with scenarios {
  command = "s --min-voltage 0.95 --max-voltage 1.01{each("", " --hour 12:00")}"
  with_study(two_streets, () => {
    before = run_command(command)
    expect before.exit_code == 1 and run_command("{command} --flexible 50") == before
  })
}

test "--flexible has to be above 0 and below 100" with scenarios {
  percent = each("0", "100", "-5", "100.5", "5%", "five", "nan", "inf", "")
  with_study(small_study, () => {
    result = run_command("s --flexible={percent}")
    expect result.exit_code == 2 and result.stdout == "" and result.stderr.contains("--flexible")
  })
}

test "--schedule lists each offer's hours off" with scenarios {
  expected = [
    "application,hour,lost_kwh",
    `"Hall ""B""","June 10, 12:00",12.600`,
    `"Hall ""B""",14:00,11.200`,
    `A-3,"June 10, 12:00",13.500`,
    `A-4,"June 10, 12:00",6.300`,
    "",
  ].join("\n")

  with_study(two_streets, () => {
    replace_in("s/hours.csv", "12:00", `"June 10, 12:00"`)
    replace_in("s/applications.csv", "A-2", `"Hall ""B"""`)
    expect run_command("s --flexible 50 --schedule") == CommandResult { stdout: expected }
    expect run_command("s --flexible 24.9 --schedule")
      == CommandResult { stdout: "application,hour,lost_kwh\n" }
  })
}

test "the schedule's names are exact, and its hours are in the order of hours.csv" with scenarios {
  name = each("=A 1", "a\tb\u{1b}c", "é;'#", "\"a,b\"", "\"a\rb\"", "\"a\"\"b\"")
  with_study(small_study, () => {
    write_file("s/hours.csv", "hour,sun,source_pu,homes\n{name},0.9,1,0\n1,0.5,1,0\n0,1,1,0\n")
    write_applications("{name},elm,60\n")
    expect run_command("s --flexible 80 --schedule").stdout
      == "application,hour,lost_kwh\n{name},{name},7.200\n{name},0,8.000\n"
  })
}

test "a network that already fails has a schedule of just the header, and says why" with scenarios {
  with_study(small_study, () => {
    expect run_command("s --min-voltage 0.98 --flexible 5 --schedule") == CommandResult {
      exit_code: 1,
      stdout: "application,hour,lost_kwh\n",
      stderr: "solar-room: there are no offers, since the network fails without any new solar: "
        + "night: low voltage, 0.97958 pu, at elm (line E)\n",
    }

    replace_in("s/hours.csv", "night", "\"at\rnight\"")
    complaint = run_command("s --min-voltage 0.98 --flexible 5 --schedule").stderr
    expect complaint.lines().size == 1 and not complaint.has('\r')
  })
}

test "--schedule needs --flexible, and can't go with --hour" with scenarios {
  with_study(small_study, () => {
    expect run_command("s --schedule") == refusal("--schedule needs --flexible (see --help)")
    expect run_command("s --flexible 5 --schedule --hour noon")
      == refusal("--schedule can't be used with --hour (see --help)")
  })
}
