// These tests are about the .gitignore that keeps git from cleaning the default archive away.
import server/scenarios { CommandResult, read_file, run_command, write_file }
import ./fake_relay { FakeRelay, Mailroom, relay_port }
import ./main

with FakeRelay = Mailroom.new()

const ignore_file = ".review-mail/.gitignore"

fn with_tool(scene: fn()) {
  files: [(Str, [u8])] = [("OWNERS", "*.c ann@x.test bob@x.test\n")]
  scenarios.run(main.main, autostart: false, files: files, beside: fake_relay.serve, () => scene())
}

fn push(arguments: Str) -> CommandResult {
  run_command("fix --from me@x.test --relay localhost:{relay_port} {arguments}")
}

test "the default archive gets a .gitignore, whether it's new or old" with scenarios {
  with_tool(() => {
    if each(false, true) { expect push("a.c --archive .review-mail").exit_code == 0 }
    expect push(each("a.c", "unowned.txt")).exit_code == 0
    expect read_file(ignore_file) == "*\n"
  })
}
