// These tests run the real main on a simulated machine.
import server/scenarios { CommandResult, read_file, run_command, write_file }

fn with_tool(scene: fn()) { scenarios.run(main, autostart: false, scene) }

test "the same seed tells the same night, and another tells another" with scenarios {
  with_tool(() => {
    first = run_command("--seed 7")
    expect first.exit_code == 0 and first.stdout.contains("the right balcony")
    expect run_command("--seed 7") == first
    expect run_command("--seed 8") != first
  })
}

const chronicles = embed "chronicles/"

test "the owner's chronicles are told word for word" with scenarios {
  seed = each(1109, 1173)
  (_, bytes) = chronicles.first_where(((name, _)) => name == "{seed}-at-1158.txt")
    else panic("no such chronicle")
  with_tool(() => {
    expect run_command("--seed {seed} --start 11:58")
      == CommandResult { stdout: bytes.utf8_lossy() }
  })
}

test "--out saves what would have been printed" with scenarios {
  with_tool(() => {
    expect run_command("--seed 7 --out night.txt") == CommandResult {}
    expect read_file("night.txt") == run_command("--seed 7").stdout
  })
}

test "a bad option exits with 2, and a file that can't be saved with 1" with scenarios {
  with_tool(() => {
    expect run_command("--seed napkin --map night.svg") == CommandResult {
      exit_code: 2,
      stderr: "balcony: --seed has to be an integer (see --help)\n",
    }

    expect read_file("night.svg") is none
    expect run_command("--out nowhere/night.txt") == CommandResult {
      exit_code: 1,
      stderr: "balcony: \"nowhere/night.txt\": no such file or folder\n",
    }
  })
}

test "--map saves a picture, and leaves the chronicle as it was" with scenarios {
  with_tool(() => {
    expect run_command("--seed 7 --map night.svg") == run_command("--seed 7")
    expect read_file("night.svg") is some(svg) and svg.starts_with("<svg")
  })
}

test "the map never replaces the chronicle" with scenarios {
  with_tool(() => {
    expect run_command("--seed 7 --out night --map ./night").exit_code == 2
    expect read_file("night") == run_command("--seed 7").stdout
  })
}

test "--sleeve prints or saves the track list in place of the chronicle" with scenarios {
  with_tool(() => {
    expect run_command("--seed 1 --sleeve") == CommandResult { stdout: sleeve.expected(1) }
    expect run_command("--seed 55 --sleeve --out sleeve.txt") == CommandResult {}
    expect read_file("sleeve.txt") == sleeve.expected(55)
  })
}

test "the map never replaces the sleeve" with scenarios {
  with_tool(() => {
    expect run_command("--seed 1 --sleeve --out night --map ./night") == CommandResult {
      exit_code: 2,
      stderr: "balcony: --map names the sleeve's file, so only the sleeve was saved\n",
    }

    expect read_file("night") == sleeve.expected(1)
  })
}

test "the recording never replaces the text or the map" with scenarios {
  with_tool(() => {
    expect run_command("--seed 1 --out night --record ./night") == CommandResult {
      exit_code: 2,
      stderr: "balcony: --record names the chronicle's file, so the recording wasn't saved\n",
    }

    expect read_file("night") == run_command("--seed 1").stdout

    expect run_command("--seed 96 --sleeve --map both --record both") == CommandResult {
      exit_code: 2,
      stdout: sleeve.expected(96),
      stderr: "balcony: --record names the map's file, so the recording wasn't saved\n",
    }

    expect read_file("both") is some(svg) and svg.starts_with("<svg")

    expect run_command("--seed 2 --sleeve -o both --record both") == CommandResult {
      exit_code: 2,
      stderr: "balcony: --record names the sleeve's file, so the recording wasn't saved\n",
    }

    expect read_file("both") == sleeve.expected(2)
  })
}

test "a recording that can't be saved is named, after the text and the map" with scenarios {
  with_tool(() => {
    expect run_command("--seed 139 --sleeve --map night.svg --record missing/night.wav")
      == CommandResult {
        exit_code: 1,
        stdout: sleeve.expected(139),
        stderr: "balcony: \"missing/night.wav\": no such file or folder\n",
      }

    expect read_file("night.svg") is some(svg) and svg.starts_with("<svg")
  })
}

test "a map that can't be saved is named, after the text" with scenarios {
  with_tool(() => {
    expect run_command("--seed 2 --sleeve --map missing/night.svg --record night.wav")
      == CommandResult {
        exit_code: 1,
        stdout: sleeve.expected(2),
        stderr: "balcony: \"missing/night.svg\": no such file or folder\n",
      }

    expect read_file("night.wav") is none
  })
}

test "nothing is recorded once the text or the map has failed" with scenarios {
  (options, exit_code) = each(
    ("--out missing/a", 1),
    ("--map missing/a", 1),
    ("--out a --map a", 2),
    ("--out f --map ./f", 2),
  )
  with_tool(() => {
    expect run_command("--seed 1 {options} --record night.wav").exit_code == exit_code
    expect read_file("night.wav") is none
  })
}

test "--start gives the owner's track lists" with scenarios {
  (seed, start) =
    each((1, "10:00"), (22, "10:07"), (38, "10:30"), (40, "11:00"), (13, "11:40"), (4828, "10:04"))
  with_tool(() => {
    expect run_command("--seed {seed} --start {start} --sleeve")
      == CommandResult { stdout: sleeve.expected(seed, start) }
  })
}

test "--start is on the napkin, the roll and the legend" with scenarios {
  with_tool(() => {
    expect run_command("--seed 7 --start 11:59 --out night.txt --map night.svg") == CommandResult {}
    text = read_file("night.txt") else panic("no chronicle")
    expect text.contains("THE NAPKIN\n11:59, at the cantina") and text.contains("11:59  The band")
    expect read_file("night.svg") is some(svg) and svg.contains(">11:59  The napkin<")
  })
}

test "a wrong --start is named, and nothing is printed or saved" with scenarios {
  start = each("12:00", "09:59", "10:60", "22:30", "10:5")
  with_tool(() => {
    refusal = run_command("--seed 13 --start {start} --map night.svg --record night.wav")
    expect refusal.exit_code == 2 and refusal.stdout == "" and refusal.stderr.contains("--start")
    expect read_file("night.svg") is none and read_file("night.wav") is none
  })
}

test "two old files are each replaced by their own part" with scenarios {
  with_tool(() => {
    write_file("f", "an old sleeve\n")
    write_file("g", "an old map\n")
    expect run_command("--seed 1 --sleeve --out f --map g") == CommandResult {}
    expect read_file("f") == sleeve.expected(1)
    expect read_file("g") is some(svg) and svg.starts_with("<svg")
  })
}

test "options have short names, and a seed may be negative" with scenarios {
  with_tool(() => {
    expect run_command("-s -1 --sleeve -m night.svg")
      == CommandResult { stdout: sleeve.expected(-1) }
    expect read_file("night.svg") is some(svg) and svg.starts_with("<svg")
  })
}

test "an option that's given twice takes its last value" with scenarios {
  with_tool(() => {
    expect run_command("--seed 5 --seed 96 --start 25:99 --start 10:30 --sleeve")
      == CommandResult { stdout: sleeve.expected(96, "10:30") }
  })
}
