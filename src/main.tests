// A scene runs the real main on a simulated network, disk and clock. These are about the server as
// a whole, and scenes/ has a file for each feature.
import server/scenarios { send_sigterm, set_disk_fault, wait, write_bytes }
import ./scenes/console { employer_code, enter, restart, say, set_today, sign_in }

with scenarios

// Runs `scene` with the employer signed in on the connection "me".
pub fn with_server(scene: fn()) {
  scenarios.run(
    main,
    settings: ["--listen", "127.0.0.1:8090", "EMPLOYER_CODE={employer_code}"],
    () => {
      set_today("2027-01-09")
      sign_in("me")
      scene()
    },
  )
}

test "a stranger is turned away, and their later lines aren't run" {
  with_server(() => {
    first_line = each("login wrong", "login", "team", "", "login {employer_code} x")
    reply = write_bytes("stranger", "{first_line}\nassistant Eve\n", 1s)
    expect reply.bytes().utf8_lossy().lines()[1].starts_with("ERR ")
    expect reply.is_closed()
    expect say("team") == "OK 0 assistants."
  })
}

test "a slip of the keyboard doesn't end the employer's session, and nor does a long pause" {
  with_server(() => {
    expect say("taem") == "ERR There's no command \"taem\". Type help for the list."
    expect say("x".repeat(5_000)) == "ERR A line has at most 2000 bytes."
    expect say("") == ""
    expect write_bytes("me", "TE", 1s).bytes() == ""
    wait(1h)
    expect say("AM\r") == "OK 0 assistants."
    expect write_bytes("me", "quit\n", 1s).is_closed()
  })
}

test "the team survives a power failure" {
  with_server(() => {
    enter(["assistant Ann", "assistant Bo", "assistant ANN"])
    before = say("team")
    expect before.ends_with("OK 2 assistants.")
    restart()
    expect say("team") == before
  })
}

test "a change that can't be saved is reported, and isn't shown later" {
  with_server(() => {
    set_disk_fault(:full)
    expect say("assistant Ann").starts_with("ERR That ")
    expect say("team") == "OK 0 assistants."
  })
}

test "a shutdown doesn't wait for an idle client" {
  with_server(() => {
    since = scenarios.checkpoint()
    send_sigterm()
    expect since.exit_codes() == [0]
    expect scenarios.checkpoint().at - since.at < 1000
  })
}
