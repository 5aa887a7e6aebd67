// The command line and stores.json. Each command's own tests are beside its module.
import server/scenarios { run_command, start_command, write_file }
import ./helpers { drop, files_in, list, novel, with_outbox }

test "nothing is done without a valid list of stores" with scenarios {
  with_outbox(() => {
    write_file("stores.json", `{"jd": {"accepts": "records"}}`)
    result = run_command("collect")
    expect result.exit_code == 2 and result.stderr.contains("jd.command")
  })
}

test "a repeated --store or --like is refused, and nothing is done" with scenarios {
  with_outbox(() => {
    other = each("jd", "dangdang")
    (command, option) = each(
      ("{each("status", "send", "watch", "sync", "prune")} --store jd --store {other}", "--store"),
      ("send --store=jd --store={other}", "--store"),
      ("sync --like dangdang --store jd --like={other}", "--like"),
    )
    drop("new.json", [list(novel, "59.70")])
    run = start_command(command)
    expect run.wait_for_exit(5s) == 2 and run.stdout() == "" and run.stderr().contains(option)
    expect files_in("inbox") == ["new.json"] and files_in("state") == []
  })
}

test "a flag may be repeated, since that drops nothing" with scenarios {
  with_outbox(() => {
    expect run_command("sync --store jd --all --all --dry-run --dry-run").exit_code == 0
  })
}
