// Reading the command line: what's refused, and in what words. For a wrong `--earthshine`, see
// earthshine.tests.
import shlex
import server/scenarios { CommandResult, read_file_bytes, run_command }
import /src/main { expect_lines, expect_refusal, printable, refusal_of, saved_names, with_tool }
import /src/nights { Night }

// cli makes this from the options' comments and types, so an edit to either can change it.
test "--help lists the options and the four commands" with scenarios {
  with_tool(() => {
    expect_lines(
      "--help",
      """
        usage: moon [options] COMMAND
        Prints the moon's phase name, lit fraction and age, and with --out draws it.
          -o, --out FILE      save a picture, as FILE.svg or FILE.ppm
          --size PIXELS       a disk's diameter (by default 400 for one moon, 120 for several)
          --earthshine TIMES  multiply the dark part's light by 1 (default) to 20, up to the lit limb's
          --no-earthshine     leave the dark part black
          night [DATES...]    each night, as 2027-01-15 or 2027-01-15T21:30-05:00
          month MONTH         every night of a month, such as 2027-01
          calendar MONTH      a month's events, and its page by weeks
          elongation DEGREES  0 is new, 90 first quarter, 180 full, 270 last quarter
          -h, --help
        """,
    )
  })
}

test "if an option is repeated, the last one counts" with scenarios {
  with_tool(() => {
    expect_lines(
      "night 2027-01-22 --at 06:00 --at 22:00+01:00",
      "2027-01-22 22:00+01:00: Full Moon, 99.8% lit, 15.0 days old",
    )
  })
}

test "an elongation has to be a finite number" with scenarios {
  with_tool(() => {
    for word in ["half", "nan", "inf", "1e999"] {
      expect_refusal("elongation {word}", "has to be a number")
    }
  })
}

test "a picture that can't be made is reported" with scenarios {
  with_tool(() => {
    expect_refusal("elongation 90 --size 0", "has to be from 1 to 65535")
    expect_refusal("elongation 90 --size 65536", "has to be from 1 to 65535")
    expect_refusal("elongation 90 --limb nan", "has to be a number")
    expect_refusal("elongation 90 -o moon.png", "--out has to end in .svg or .ppm")
    expect_refusal("elongation 90 -o svg", "--out has to end in .svg or .ppm")
    expect_refusal("elongation 90 --out moon.png", ".svg or .ppm")
    expect read_file_bytes("moon.png") is none
    expect run_command("elongation 90 -o missing/moon.ppm") == CommandResult {
      exit_code: 1,
      stderr: "moon: \"missing/moon.ppm\": no such file or folder\n",
    }

    expect run_command("month 2027-01 --out missing/january.ppm") == CommandResult {
      exit_code: 1,
      stderr: "moon: \"missing/january.ppm\": no such file or folder\n",
    }

    expect saved_names().is_empty()
  })
}

test "a date that doesn't exist is refused" with scenarios {
  with_tool(() => {
    expect_refusal("night", "needs at least one date")
    expect_refusal("DATES", "unknown command")
    expect_refusal("night 2027-01-15 2027-02-30", "must be a date")
    expect_refusal("month 2027-13", "must be a year and month")
    expect_refusal("month 2027-01 --at 9pm", "must be a time")
  })
}

fn expect_bad_date(arguments: Str, quoted: Str) {
  forms = "2027-01-15, 2027-01-15T21:00 or 2027-01-15T21:00-05:00"
  expect refusal_of(arguments)
    == "moon: \"{quoted}\" must be a date, such as {forms} (see --help)\n"
}

test "the refusal of a list quotes its first bad date" with scenarios {
  with_tool(() => {
    expect_bad_date("night 2027-01-01 2027-02-30 2027-03-01 --out nights.svg", "2027-02-30")
    expect_bad_date(
      "night 2027-01-01T20:00 2027-02-03T20:00+25:00 2027-13-01",
      "2027-02-03T20:00+25:00",
    )

    expect_bad_date(
      "--size 9 night --at=20:00 2027-01-01 -o a.ppm '2027-01-02 24:00'",
      "2027-01-02 24:00",
    )
    expect_bad_date("night 2027-01-01T20:00 -05:00", "-05:00")
    expect_bad_date("night 2027-01-01 ''", "")

    // A character that a terminal would act on is written as its code.
    expect_bad_date("night '2027-01-01\r'", `2027-01-01\x0d`)
  })
}

test "wherever a slip is in a date, and that date in its list, it's quoted whole" (
  good: List<Night>,
  intended: Night,
  place: Size,
  slip: Text,
) with scenarios {
  var bad = "{intended}"
  bad.insert(place % (bad.size + 1), printable(slip))
  if Night.read(bad) is not none { return }

  dates = good.map(night => "{night}") + [bad, "2027-13-01"]
  with_tool(() => expect_bad_date("night --out nights.svg -- {shlex.join(dates)}", bad))
}

test "an unknown zone is refused, and so is a zone with an offset in --at" with scenarios {
  command = each("night 2027-03-01T21:00", "month 2027-03", "calendar 2027-03")
  with_tool(() => {
    for name in ["America/Springfield", "America", "../UTC", "+05:30"] {
      expect_refusal("{command} --zone {name}", name)
    }

    for at in ["21:00Z", "21:00+00:00", "21:00-05:00"] {
      expect_refusal("{command} --zone Europe/London --at {at}", "--zone")
    }
  })
}
