// The command line. The other tests that run the whole program are in scenes/.
import server/scenarios { CommandResult, run_command }
import ./fake_feed { Feed }
import ./fake_relay { FakeRelay }
import ./scenes/helpers { arguments, scene }

with scenarios, Feed = fake_feed.new_feed(), FakeRelay = fake_relay.new_relay()

test "a wrong option is refused" {
  scene(() => {
    wrong = each("--down-after 0", "--up-after 0", "--interval 0s", "--max-backoff 0s")
    expect run_command(arguments(wrong)).exit_code == 2
  })
}

test "a required option that's left out is named" {
  option = each("--feed", "--user", "--on-call", "--from", "--relay", "--state")
  scene(() => {
    all_options = arguments()
    words = all_options.words().list()
    at = words.find(option) else panic("every required option is given")
    expect run_command("{words[..at].join(" ")} {words[at + 2..].join(" ")}")
      == CommandResult { exit_code: 2, stderr: "feedwatch: {option} is needed (see --help)\n" }
  })
}
