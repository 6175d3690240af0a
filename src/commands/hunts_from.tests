// What a hunt prints when it starts from a given program.
import server/scenarios { run_command }
import ../main { with_tool }
import ../samples { circle, five_line_champion, wide_champion }
import ./expected { expect_printed, listing }

const all_decided = "Every candidate was decided."
const no_champion = "There's no champion, as no program stopped within the budget."

// `shown_as` is how the heading writes the program, if that's not as it was typed.
data Hunt { lines: Int, from: Text, shown_as: Text? = none, gain: Int = 7, options: Text = "" }

// The hunt prints its heading, and then just these paragraphs.
fn expect_hunt(hunt: Hunt, paragraphs: [Str]) {
  gain = if hunt.gain == 7 { "" } else { "--gain {hunt.gain}" }
  first = hunt.shown_as else hunt.from
  heading = "Programs of up to {hunt.lines} lines that begin as {first} does, "
    + "in which each add gives {hunt.gain}:"
  expect_printed("hunt {hunt.lines} --from '{hunt.from}' {gain} {hunt.options}", [
    heading,
    paragraphs.join("\n\n"),
  ])
}

fn crowned(champion: Str, result: Str) -> Text {
  "The champion is the slowest program that's known to stop:\n\n{listing(champion)}\n\n{result}"
}

fn one_undecided(program: Str, reason: Str) -> Text {
  "Undecided: 1 candidate. One of those, or a program that extends one, may yet run longer and "
    + "stop.\n  {program}  ({reason})"
}

test "--from gives a row for each length from its program's up" with scenarios {
  rows = """
    lines  candidates  stop  endless  undecided      most steps  taken by
        5           6     1        5          0      33,567,114  a+7B b-EC a-DE b+7C b-A.
        6          54     8       46          0     159,779,453  a+7B b-EC a-DE b+7C b-AF a-E.
        7         731    97      634          0  20,148,658,535  a+7B b-EC a-DE b+7C b-AF c-.G c+7B
      all         791   106      685          0
    """
  result = """
    It stops after 20,148,658,535 steps, with a = 37,879,478,028, b = 0, c = 6, d = 0.

    The run took 114 moves, with 14 leaps.
    Longest leap: 16,234,062,012 steps from step 3,914,596,521, in 5,411,354,004 rounds
      at E, if b >= 2, a round of 3 steps gives a +7, b -2
    """
  champion = "a+7B b-EC a-DE b+7C b-AF c-.G c+7B"
  with_tool(() => {
    expect_hunt(Hunt { lines: 7, from: five_line_champion }, [
      rows,
      crowned(champion, result),
      all_decided,
    ])
  })
}

test "--from fills in the program's own stops too, at any gain" with scenarios {
  rows = """
    lines  candidates  stop  endless  undecided  most steps  taken by
        3          10     3        7          0           9  a+3B b-.C a-B.
        4         194    44      150          0          21  a+3B b-BC a-D. b+3B
        5       4,669   877    3,792          0       2,605  a+3B b-EC a-DE b+3C b-A.
      all       4,873   924    3,949          0
    """
  result = """
    It stops after 2,605 steps, with a = 1,404, b = 0, c = 0, d = 0.

    The run took 64 moves, with 8 leaps.
    Longest leap: 1,404 steps from step 1,200, in 468 rounds
      at E, if b >= 2, a round of 3 steps gives a +3, b -2
    """
  champion = "a+3B b-EC a-DE b+3C b-A."
  with_tool(() => {
    expect_hunt(Hunt { lines: 5, from: "a+3B b-.C a-..", gain: 3 }, [
      rows,
      crowned(champion, result),
      all_decided,
    ])
  })
}

test "--from extends a record past 64 bits" with scenarios {
  rows = """
    lines  candidates  stop  endless  undecided                   most steps  taken by
        7           8     1        7          0  534794...870749 (67 digits)  a-DB a+7C b-BD b+7E c-AF c+7G a-E.
        8         112    13       99          0  345581...262809 (68 digits)  a-DB a+7C b-BD b+7E c-AF c+7G a-EH b-F.
      all         120    14      106          0
    """
  result = """
    It stops after 34,558,155,872,025,402,082,423,978,149,303,630,427,493,802,961,122,840,689,111,720,262,809 steps, with a = 0, b = 0, c = 68,157,170,327,922,260,625,133,918,217,087,479,690,894,001,634,846,981,846,902,425,581,478, d = 0.

    The run took 1,813 moves, with 218 leaps.
    Longest leap: 292102...392059 (68 digits) steps from step 534794...870747 (67 digits), in 973673...797353 (67 digits) rounds
      at F, if a = 0 and b >= 1, a round of 3 steps gives b -1, c +7
    """
  champion = "a-DB a+7C b-BD b+7E c-AF c+7G a-EH b-F."
  with_tool(() => {
    expect_hunt(Hunt { lines: 8, from: wide_champion, options: "--digits 100" }, [
      rows,
      crowned(champion, result),
      all_decided,
    ])
  })
}

// This empties the counter that the champion of five lines leaves full.
const emptying_leap = """
  Longest leap: 126,212,338 steps from step 33,567,113, in 63,106,169 rounds
    at E, if a >= 1 and b = 0, a round of 2 steps gives a -1
  """

test "--from reaches lengths that no whole hunt could" with scenarios {
  start = "a+7B b-EC a-DE b+7C b-AF a-EG a+7H a-HI a+7J a-JK"
  rows = """
    lines  candidates  stop  endless  undecided   most steps  taken by
       11          12     1       11          0  159,779,472  a+7B b-EC a-DE b+7C b-AF a-EG a+7H a-HI a+7J a-JK a+7.
       12          90     7       83          0  159,779,480  a+7B b-EC a-DE b+7C b-AF a-EG a+7H a-HI a+7J a-JK a+7L a-L.
      all         102     8       94          0
    """
  result = """
    It stops after 159,779,480 steps, with a = 0, b = 0, c = 0, d = 0.

    The run took 101 moves, with 14 leaps.
    {emptying_leap}
    """
  champion = "{start} a+7L a-L."
  with_tool(() => {
    expect_hunt(Hunt { lines: 12, from: "{start} a+7.", options: "--digits 100 --list 0" }, [
      rows,
      crowned(champion, result),
      all_decided,
    ])
  })
}

test "an endless program is the only candidate of its hunt, even if only a repeat shows that"
    with scenarios {
  (lines, from) = each((3, "a+7B a-A."), (8, circle))
  rows = """
    lines  candidates  stop  endless  undecided  most steps  taken by
        {lines - 1}           1     0        1          0
        {lines}           0     0        0          0
      all           1     0        1          0
    """
  with_tool(() => {
    expect_hunt(Hunt { lines, from }, [rows, no_champion, all_decided])
  })
}

test "an undecided program is the only candidate of its hunt, even if it would repeat later"
    with scenarios {
  (from, options, reason) = each(
    (wide_champion, "", "its numbers were about to outgrow 64 bits"),
    (circle, "--budget 279", "the budget ran out"),
  )
  rows = """
    lines  candidates  stop  endless  undecided  most steps  taken by
        7           1     0        0          1
        8           0     0        0          0
      all           1     0        0          1
    """
  with_tool(() => {
    expect_hunt(Hunt { lines: 8, from, options }, [rows, no_champion, one_undecided(from, reason)])
  })
}

test "--from renames its program's lines and counters, and drops what never runs" with scenarios {
  rows = """
    lines  candidates  stop  endless  undecided   most steps  taken by
        5           6     1        5          0   33,567,114  a+7B b-EC a-DE b+7C b-A.
        6          54     8       46          0  159,779,453  a+7B b-EC a-DE b+7C b-AF a-E.
      all          60     9       51          0
    """
  result = """
    It stops after 159,779,453 steps, with a = 0, b = 0, c = 0, d = 0.

    The run took 86 moves, with 11 leaps.
    {emptying_leap}
    """
  champion = "a+7B b-EC a-DE b+7C b-AF a-E."
  hunt = Hunt { lines: 6, from: "d+7F a+7A c-A. c+7E d-DC c-CE", shown_as: five_line_champion }
  with_tool(() => expect_hunt(hunt, [rows, crowned(champion, result), all_decided]))
}

test "--from gives the same report however its program is written" with scenarios {
  program = each("  a+07B   a-B. ", "d+7B d-B.", "c+7C b+7A c-C.")
  with_tool(() => {
    hunted = run_command("hunt 3 --from '{program}'")
    expect hunted.stdout.starts_with("Programs of up to 3 lines that begin as a+7B a-B. does, in ")
    expect hunted == run_command("hunt 3 --from 'a+7B a-B.'")
  })
}

test "--budget and --list work with --from" with scenarios {
  with_tool(() => {
    output = run_command("hunt 2 --from a+7. --budget 1 --list 1").stdout
    expect output.contains("It stops after 1 step") and output.contains("Undecided: 4 candidates.")
    expect output.ends_with("\n  a+7B a+7.  (the budget ran out)\n  and 3 more\n")
  })
}
