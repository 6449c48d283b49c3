// These tests run the real main on a simulated machine.
import server/scenarios { CommandResult, run_command }

fn with_tool(scene: fn()) { scenarios.run(main, autostart: false, scene) }

test "releases lists what each release supports" with scenarios {
  with_tool(() => {
    expect run_command("releases").stdout.contains("v4 supports format 2-3, overflow 2\n")
  })
}

test "run prints each line of a scenario, and then what came of it" with scenarios {
  transcript = """
    > cluster v1 v2
       0.20s  n1 leads term 1
       0.22s  #2 n1 declares format 1, overflow 1
       0.24s  #3 n2 declares format 1-2, overflow 1-2
    > activate format 2
       1.00s  n1 REFUSES activate format 2
                - n1 declared format 1 at #2

    """

  with_tool(() => {
    expect run_command("run -", input: "cluster v1 v2\nactivate format 2")
      == CommandResult { stdout: transcript }
  })
}

test "a scenario with a mistake isn't played at all" with scenarios {
  with_tool(() => {
    expect run_command("run -", input: "cluster v1\nput a 1\nconvert 9")
      == CommandResult { exit_code: 2, stderr: "rollout: line 3: a level is 1, 2 or 3\n" }
    expect run_command("run x")
      == CommandResult { exit_code: 2, stderr: "rollout: \"x\": no such file or folder\n" }
  })
}

test "a join can't skip a name" with scenarios {
  with_tool(() => {
    expect run_command("run -", input: "cluster v2 v2 v2\nremove n3\njoin n3 v2\njoin n5 v2\n")
      == CommandResult {
        exit_code: 2,
        stderr: "rollout: line 4: a node that joins takes a name that has been used, or else the next one\n",
      }
  })
}

test "a key can't send control characters to the terminal" with scenarios {
  with_tool(() => {
    printed = run_command("run -", input: "cluster v1\nput a\u{1b}b 1").stdout
    expect printed.contains("stored 1") and not printed.contains("\u{1b}")
  })
}

test "chaos sums up its runs, and prints a scenario that run can play" with scenarios {
  with_tool(() => {
    summary = run_command("chaos --runs 2 --steps 20")
    expect summary.exit_code == 0
    expect summary.stdout.contains("  members joined\n")
      and summary.stdout.contains("  members removed\n")
    expect summary.stdout.ends_with("Every rule held, and the cluster recovered, in 2 runs.\n")

    scenario = run_command("chaos --print --seed 7 --steps 20").stdout
    expect run_command("run - --seed 7", input: scenario).stdout.contains("record last = 1")
  })
}

test "chaos refuses options that it can't use" with scenarios {
  options = each("--nodes 0", "--runs 0", "--seed 4294967295 --runs 2")
  with_tool(() => { expect run_command("chaos {options}").exit_code == 2 })
}

test "chaos plays another scenario in each run, and --no-force forces nothing" with scenarios {
  with_tool(() => {
    installed = ["--seed 1 --runs 1", "--seed 2 --runs 1", "--seed 1 --runs 2"].map(options => {
      summary = run_command("chaos --steps 20 {options}").stdout
      summary.cut_text("  releases installed").0.cut_last(' ').1?.to_int()
        else panic("it's counted")
    })

    expect installed[0] != installed[1] and installed[2] == installed[0] + installed[1]
    expect run_command("chaos --print").stdout.contains("force")
    expect not run_command("chaos --print --no-force").stdout.contains("force")
  })
}
