// These tests run the real main on a simulated machine.
import server/scenarios { CommandResult, run_command, write_file }

fn with_tool(scene: fn()) { scenarios.run(main, autostart: false, scene) }

test "releases lists what each release supports" with scenarios {
  listing = """
    format    how records are stored: 1 as digits, 2 in binary, 3 in binary with a check byte
    overflow  what `add` does past 65535: 1 wraps around, 2 stays at 65535

    v1 supports format 1, overflow 1
    v2 supports format 1-2, overflow 1-2
    v3 supports format 1-3, overflow 1-2
    v4 supports format 2-3, overflow 2

    """

  with_tool(() => {
    expect run_command("releases") == CommandResult { stdout: listing }
  })
}

test "run prints each line of a scenario, and then what came of it" with scenarios {
  transcript = """
    > cluster v1 v2
       0.20s  n1 leads term 1
       0.22s  #2 n1 declares format 1, overflow 1
       0.24s  #3 n2 declares format 1-2, overflow 1-2
    > activate format 2
       1.00s  n1 REFUSES activate format 2
                - n1 declared format 1 at #2

    """

  with_tool(() => {
    expect run_command("run -", input: "cluster v1 v2\nactivate format 2")
      == CommandResult { stdout: transcript }
  })
}

test "run plays a scenario from a file, and leaves out its comments" with scenarios {
  scenario = """
    # Go back from format 3 to release v1.
    cluster v3 v3 v3
    activate format 3
    put g 0 &
    put f 1 &
    put e 2 &
    put d 3 &
    put c 4 &
    put b 5 &
    put a 6 &
    delete c
    install n2 v1   # too early
    downgrade format 1
    convert 2 a
    downgrade format 2
    convert 1
    downgrade format 1
    install n2 v1
    status

    """

  transcript = """
    > cluster v3 v3 v3
       0.19s  n1 leads term 1
       0.21s  #2 n1 declares format 1-3, overflow 1-2
       0.23s  #3 n2 declares format 1-3, overflow 1-2
       0.23s  #4 n3 declares format 1-3, overflow 1-2
    > activate format 3
       1.03s  #5 ACTIVATED format 1 -> 3
                - n1 declared format 1-3 at #2
                - n2 declared format 1-3 at #3
                - n3 declared format 1-3 at #4
    > put g 0 &
    > put f 1 &
    > put e 2 &
    > put d 3 &
    > put c 4 &
    > put b 5 &
    > put a 6 &
    > delete c
       2.03s  #6 put g 0: stored 0 in format 3
       2.03s  #7 put f 1: stored 1 in format 3
       2.03s  #8 put e 2: stored 2 in format 3
       2.03s  #9 put d 3: stored 3 in format 3
       2.03s  #10 put c 4: stored 4 in format 3
       2.03s  #11 put b 5: stored 5 in format 3
       2.03s  #12 put a 6: stored 6 in format 3
       2.03s  #13 delete c
    > install n2 v1
       3.05s  #14 n2 declares format 1-3, overflow 1-2, changing to format 1, overflow 1
       3.09s  n2 REFUSES to install v1
                - the log is at format 3, and v1 supports 1
       3.17s  #15 n2 declares format 1-3, overflow 1-2
    > downgrade format 1
       4.00s  n1 REFUSES downgrade format 1
                - 6 records need a level above format 1 (a, b, d, e, f, ...): try `convert 1`
    > convert 2 a
       5.03s  #16 convert 2 a: rewrote 1 record
    > downgrade format 2
       6.00s  n1 REFUSES downgrade format 2
                - 5 records need a level above format 2 (b, d, e, f, g): try `convert 2`
    > convert 1
       7.03s  #17 convert 1: rewrote 6 records
    > downgrade format 1
       8.03s  #18 DOWNGRADED format 3 -> 1
                - n1 declared format 1-3 at #2
                - n2 declared format 1-3 at #15
                - n3 declared format 1-3 at #4
                - no record needs a level above format 1
    > install n2 v1
       9.05s  #19 n2 declares format 1-3, overflow 1-2, changing to format 1, overflow 1
       9.09s  n2 restarts on v1
       9.17s  #20 n2 declares format 1, overflow 1
    > status
              node  release  state     term  log  applied  under
              n1    v3       leader    1     #20  #20      format 1, overflow 1
              n2    v1       follower  1     #20  #20      format 1, overflow 1
              n3    v3       follower  1     #20  #20      format 1, overflow 1
              in force at #20: format 1, overflow 1
              record a = 6, in format 1
              record b = 5, in format 1
              record d = 3, in format 1
              record e = 2, in format 1
              record f = 1, in format 1
              record g = 0, in format 1

    """

  with_tool(() => {
    write_file("plans/back.txt", scenario)
    expect run_command("run plans/back.txt") == CommandResult { stdout: transcript }
  })
}

test "run takes its elections and its network's faults from the seed" with scenarios {
  scenario = """
    cluster v1 v2 v2
    elect n1
    network lossy
    remove n1 &
    activate format 2
    put a 65535
    add a 2
    status

    """

  transcript = """
    > cluster v1 v2 v2
       0.20s  n3 leads term 1
       0.22s  #2 n3 declares format 1-2, overflow 1-2
       0.24s  #3 n1 declares format 1, overflow 1
       0.24s  #4 n2 declares format 1-2, overflow 1-2
    > elect n1
       1.02s  n1 leads term 2
    > network lossy
    > remove n1 &
    > activate format 2
       3.08s  #6 REMOVED n1
                - members: n2, n3
       3.08s  n1 steps down: it has been removed
       3.29s  n3 leads term 3
       3.35s  #8 ACTIVATED format 1 -> 2
                - n2 declared format 1-2 at #4
                - n3 declared format 1-2 at #2
    > put a 65535
       4.35s  #9 put a 65535: stored 65535 in format 2
    > add a 2
       5.35s  #10 add a 2: stored 1 in format 2 under overflow 1
    > status
              node  release  state     term  log  applied  under
              n2    v2       follower  3     #10  #10      format 2, overflow 1
              n3    v2       leader    3     #10  #10      format 2, overflow 1
              not members: n1
              in force at #10: format 2, overflow 1
              record a = 1, in format 2
              downgrade format 1 is blocked
                - 1 record needs a level above format 1 (a): try `convert 1`

    """

  with_tool(() => {
    expect run_command("run - --seed 5", input: scenario) == CommandResult { stdout: transcript }
  })
}

test "a scenario with a mistake isn't played at all" with scenarios {
  with_tool(() => {
    expect run_command("run -", input: "cluster v1\nput a 1\nconvert 9")
      == CommandResult { exit_code: 2, stderr: "rollout: line 3: a level is 1, 2 or 3\n" }
    expect run_command("run x")
      == CommandResult { exit_code: 2, stderr: "rollout: \"x\": no such file or folder\n" }
  })
}

test "releases with no level in common can't form a cluster" with scenarios {
  with_tool(() => {
    expect run_command("run -", input: "# Nothing in common.\ncluster v1 v4\nstatus\n")
      == CommandResult {
        exit_code: 2,
        stderr: "rollout: line 2: these releases have no levels in common, so they can't form a cluster\n",
      }
  })
}

test "a join can't skip a name" with scenarios {
  with_tool(() => {
    expect run_command("run -", input: "cluster v2 v2 v2\nremove n3\njoin n3 v2\njoin n5 v2\n")
      == CommandResult {
        exit_code: 2,
        stderr: "rollout: line 4: a node that joins takes a name that has been used, or else the next one\n",
      }
  })
}

test "a key can't send control characters to the terminal" with scenarios {
  with_tool(() => {
    printed = run_command("run -", input: "cluster v1\nput a\u{1b}b 1").stdout
    expect printed.contains("stored 1") and not printed.contains("\u{1b}")
  })
}

test "chaos sums up its runs, and prints a scenario that run can play" with scenarios {
  with_tool(() => {
    summary = run_command("chaos --runs 2 --steps 20")
    expect summary.exit_code == 0
    expect summary.stdout.contains("  members joined\n")
      and summary.stdout.contains("  members removed\n")
    expect summary.stdout.ends_with("Every rule held, and the cluster recovered, in 2 runs.\n")

    scenario = run_command("chaos --print --seed 7 --steps 20").stdout
    expect run_command("run - --seed 7", input: scenario).stdout.contains("record last = 1")
  })
}

test "chaos prints the same scenario for the same seed and options" with scenarios {
  scenario = """
    cluster v3 v1
    start n1 &
    wait 50ms
    crash n2
    start n1
    activate format 3 &
    wait 120ms
    install n1 v4
    put a 38451
    convert 1 &
    downgrade format 1
    install n1 v3 &
    start n2 &
    network calm
    wait 2040ms
    heal
    wait 2040ms
    start n1
    install n1 v3
    start n2
    install n2 v3
    wait 5s
    put last 1
    status

    """

  with_tool(() => {
    expect run_command("chaos --print --seed 7 --nodes 2 --steps 12")
      == CommandResult { stdout: scenario }
  })
}

test "chaos counts each kind of outcome over all of its runs" with scenarios {
  summary = """
         40  activations
         24  downgrades
        169  changes refused for a declaration
         17  downgrades refused for a record
         25  requests lost in a change of leader
        396  releases installed
         44  releases refused
         19  nodes stopped
          1  nodes resumed from a copy of the store
         50  members joined
         29  members removed
    Every rule held, and the cluster recovered, in 20 runs.

    """

  with_tool(() => {
    expect run_command("chaos --seed 3 --runs 20 --nodes 4") == CommandResult { stdout: summary }
  })
}

test "chaos refuses options that it can't use" with scenarios {
  options = each("--nodes 0", "--runs 0", "--seed 4294967295 --runs 2")
  with_tool(() => { expect run_command("chaos {options}").exit_code == 2 })
}

test "chaos plays another scenario in each run, and --no-force forces nothing" with scenarios {
  with_tool(() => {
    installed = ["--seed 1 --runs 1", "--seed 2 --runs 1", "--seed 1 --runs 2"].map(options => {
      summary = run_command("chaos --steps 20 {options}").stdout
      summary.cut_text("  releases installed").0.cut_last(' ').1?.to_int()
        else panic("it's counted")
    })

    expect installed[0] != installed[1] and installed[2] == installed[0] + installed[1]
    expect run_command("chaos --print").stdout.contains("force")
    expect not run_command("chaos --print --no-force").stdout.contains("force")
  })
}
