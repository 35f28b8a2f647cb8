// The report, and the options that change its limits or add an hour in detail.
import server/scenarios { CommandResult, run_command, write_file }
import /src/main { cut_farm_and_elm, refusal, replace_in, small_study, tapped_hamlet, with_study }

test "the whole report" with scenarios {
  expected = """
    Modeled 3 hours at 4 nodes fed from sub, with voltage limits of 0.95 and 1.05 pu.
    Warning: that is less than a year, and other hours may leave less room.

    Application  Node  Asked kW  Approved kW  Limiting hour  Limit
    Ann          elm         10           10
    Bo           elm         60           42  noon           high voltage, 1.05045 pu, at elm (line E)
    Cy           oak        5.8            5

    Street      Weakest node  Room kW  Limiting hour  Limit
    Elm Street  elm                 0  noon           high voltage, 1.05045 pu, at elm (line E)
    Oak Road    oak                15  noon           overload, 100.17%, on transformer T
    Streets share equipment, so their rooms don't add up.

    With the approvals       Value  Hour   Where
    Highest voltage     1.04955 pu  noon   elm (line E)
    Lowest voltage      0.97958 pu  night  elm (line E)
    Heaviest loading        77.89%  noon   transformer T

    """

  with_study(small_study, () => {
    expect run_command("s") == CommandResult { stdout: expected }
  })
}

test "the substation's name can't break the report's first line" with scenarios {
  with_study(small_study, () => {
    clean = run_command("s").stdout
    for (path, text) in small_study.files() {
      write_file(path, text.replace("sub,", "\"a\rb\u{1b}c\","))
    }

    expect run_command("s").stdout == clean.replace("from sub,", "from a\u{fffd}b\u{fffd}c,")
  })
}

test "one hour can be shown in detail" with scenarios {
  expected = """
    With the approvals, in hour noon:
    Node  Approved kW     Voltage  Loading  Fed by
    bus             0  1.00000 pu   77.89%  transformer T
    elm            52  1.04955 pu   28.60%  line E
    oak             5  1.00498 pu    2.87%  line O

    """

  with_study(small_study, () => {
    expect run_command("s --hour noon").stdout == "{run_command("s").stdout}\n{expected}"
    expect run_command("s --hour dusk") == refusal("hours.csv: there is no hour called dusk")
  })
}

// A line reaches 1.02 pu at 20.4 kW.
test "a lower --max-voltage cuts sooner" with scenarios {
  with_study(small_study, () => {
    printed = run_command("s --max-voltage 1.02").stdout
    expect printed.contains("with voltage limits of 0.95 and 1.02 pu.\n")
    expect printed.contains("Bo           elm         60           10  noon           high voltage")
  })
}

test "a substation at exactly the highest voltage needs a slightly higher limit" with scenarios {
  with_study(small_study, () => {
    write_file("s/hours.csv", "hour,sun,source_pu,homes\nnoon,1,1,0\nnight,0,1.05,1\n")
    result = run_command("s")
    expect result.exit_code == 1
    expect result.stdout.contains("approved:\nnight  high voltage, 1.05000 pu, at ")
    expect run_command("s --max-voltage 1.05001").exit_code == 0
  })
}

test "a year that's one hour short gets the warning" with scenarios {
  count = each(8759, 8760)
  rows = List.filled_by(count, hour => "h{hour},{Int(hour == 0)},1,0\n")
  with_study(small_study, () => {
    write_file("s/hours.csv", "hour,sun,source_pu,homes\n{rows.join("")}")
    result = run_command("s")
    expect result.exit_code == 0 and result.stdout.contains("Warning:") == (count == 8759)
  })
}

test "a network that fails in the dark has no room" with scenarios {
  with_study(small_study, () => {
    result = run_command("s --min-voltage 0.98")
    expect result.exit_code == 1
    expect result.stdout.starts_with("Modeled 3 hours at 4 nodes fed from sub, with voltage ")
    expect result.stdout.contains("approved:\nnight  low voltage, 0.97958 pu, at elm (line E)\n")
    expect result.stdout.contains("Cy           oak        5.8            0  night ")
    expect result.stdout.contains("Oak Road                        0  night ")
  })
}

test "an hour that doesn't converge is reported" with scenarios {
  with_study(small_study, () => {
    write_file("s/hours.csv", "hour,sun,source_pu,homes\nnoon,1,1,0\nnight,0,1,20\n")
    result = run_command("s --hour night")
    expect result.stdout.ends_with("The chosen hour doesn't converge.\n")
    expect result.exit_code == 1
    expect result.stdout.contains("approved:\nnight  the voltages don't converge\n")
    expect result.stdout.contains("That leaves out 1 hour that didn't converge.\n")
  })
}

test "a network that fails gives every row its limit, and can show an hour" with scenarios {
  expected = """
    Modeled 3 hours at 5 nodes fed from sub, with voltage limits of 0.95 and 1.05 pu.
    Warning: that is less than a year, and other hours may leave less room.

    The network fails without any new solar, so nothing can be approved:
    evening  low voltage, 0.93795 pu, at elm-2 (line E2)

    Application  Node   Asked kW  Approved kW  Limiting hour  Limit
    A-1          elm-1       0.8            0  evening        low voltage, 0.93795 pu, at elm-2 (line E2)
    A-2          elm-2        60            0  evening        low voltage, 0.93795 pu, at elm-2 (line E2)

    Street      Weakest node  Room kW  Limiting hour  Limit
    Elm Street                      0  evening        low voltage, 0.93795 pu, at elm-2 (line E2)
    Streets share equipment, so their rooms don't add up.

    With the approvals       Value  Hour     Where
    Highest voltage     1.02654 pu  morning  elm-2 (line E2)
    Lowest voltage      0.93795 pu  evening  elm-2 (line E2)
    Heaviest loading        65.95%  evening  line E1

    With the approvals, in hour evening:
    Node   Approved kW     Voltage  Loading  Fed by
    cross            0  0.96480 pu    2.43%  line trunk
    green            0  0.96894 pu   36.55%  transformer T1
    elm-1            0  0.95010 pu   65.95%  line E1
    elm-2            0  0.93795 pu   28.38%  line E2

    """

  with_study(tapped_hamlet, () => {
    replace_in("s/hours.csv", "evening,0,1,1", "evening,0,0.97,4")
    expect run_command("s --hour evening") == CommandResult { exit_code: 1, stdout: expected }
  })
}

test "an hour that doesn't converge limits every row, and isn't in the extremes" with scenarios {
  expected = """
    Modeled 4 hours at 5 nodes fed from sub, with voltage limits of 0.95 and 1.05 pu.
    Warning: that is less than a year, and other hours may leave less room.

    The network fails without any new solar, so nothing can be approved:
    night  the voltages don't converge

    Application  Node   Asked kW  Approved kW  Limiting hour  Limit
    A-1          elm-1       0.8            0  night          the voltages don't converge
    A-2          elm-2        60            0  night          the voltages don't converge

    Street      Weakest node  Room kW  Limiting hour  Limit
    Elm Street                      0  night          the voltages don't converge
    Streets share equipment, so their rooms don't add up.

    With the approvals       Value  Hour     Where
    Highest voltage     1.02654 pu  morning  elm-2 (line E2)
    Lowest voltage      0.99878 pu  evening  cross (line trunk)
    Heaviest loading        15.52%  evening  line E1
    That leaves out 1 hour that didn't converge.

    """

  with_study(tapped_hamlet, () => {
    write_file("s/hours.csv", tapped_hamlet.hours + "night,0,1,60\n")
    expect run_command("s") == CommandResult { exit_code: 1, stdout: expected }
  })
}

test "a room that reaches the search's ceiling says so" with scenarios {
  with_study(small_study, () => {
    write_file("s/hours.csv", "hour,sun,source_pu,homes\nfaint,1e-12,1,0\n")
    expect run_command("s").stdout.contains("1000000000                 none up to this size\n")
  })
}

test "beside a farm that was cut, a small request is cut and a larger one isn't" with scenarios {
  for_50_kw = """
    Modeled 3 hours at 5 nodes fed from sub, with voltage limits of 0.95 and 1.05 pu.
    Warning: that is less than a year, and other hours may leave less room.

    Application  Node   Asked kW  Approved kW  Limiting hour  Limit
    Farm         field     10000         5486  12:00          high voltage, 1.05000 pu, at field (line L1)
    A-1          elm          50           15  12:00          high voltage, 1.05000 pu, at field (line L1)

    Street      Weakest node  Room kW  Limiting hour  Limit
    Elm Street  elm                 0  12:00          high voltage, 1.05000 pu, at field (line L1)
    Streets share equipment, so their rooms don't add up.

    With the approvals       Value  Hour   Where
    Highest voltage     1.05000 pu  12:00  field (line L1)
    Lowest voltage      1.00969 pu  20:00  elm (transformer T1)
    Heaviest loading        47.15%  12:00  transformer Main

    """

  for_300_kw = """
    Modeled 3 hours at 5 nodes fed from sub, with voltage limits of 0.95 and 1.05 pu.
    Warning: that is less than a year, and other hours may leave less room.

    Application  Node   Asked kW  Approved kW  Limiting hour  Limit
    Farm         field     10000         5486  12:00          high voltage, 1.05000 pu, at field (line L1)
    A-1          elm         300          300

    Street      Weakest node  Room kW  Limiting hour  Limit
    Elm Street  elm                61  12:00          overload, 100.27%, on transformer T1
    Streets share equipment, so their rooms don't add up.

    With the approvals       Value  Hour   Where
    Highest voltage     1.04998 pu  12:00  field (line L1)
    Lowest voltage      1.00969 pu  20:00  elm (transformer T1)
    Heaviest loading        83.23%  12:00  transformer T1

    """

  with_study(cut_farm_and_elm, () => {
    expect run_command("s") == CommandResult { stdout: for_50_kw }
    replace_in("s/applications.csv", "elm,50", "elm,300")
    expect run_command("s") == CommandResult { stdout: for_300_kw }
  })
}
