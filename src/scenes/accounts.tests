// Joining, and logging in and out.
import server/scenarios {
  Reply, anonymous, checkpoint, count_writes_containing, kill, run_command, start,
}
import ../main
import ./scene { log_in, sign_up, with_server }

with scenarios

const join_code = "north-field-2027-spring"

fn join_with(code: Str?, name: Str) -> Reply {
  client = if code is some(sent) { anonymous().with_header("Join-Code", sent) } else { anonymous() }
  client.post("/join", "name={name}&password={name}+password", :form)
}

test "with a join code, nobody joins without it, and it's never shown" {
  with_server(() => {
    _ = sign_up("ann")
    since = checkpoint()
    start(["JOIN_CODE={join_code}"])
    wrong_codes: List<Text?> = [
      none,
      "",
      "north-field-2027",
      "{join_code}s",
      join_code.upper_ascii(),
      "Nörth",
    ]
    for code in wrong_codes {
      refused = join_with(code, "eve")
      expect refused.status() == 403 and refused.text_at("error") == "wrong_join_code"
      expect not refused.contains("north-field")

      // A name that's taken and one that isn't allowed get the same answer.
      for name in ["ann", ""] { expect join_with(code, name).body == refused.body }
    }

    expect anonymous().post("/login", "name=eve&password=eve+password", :form).status() == 401
    for (name, status) in [("eve", 200), ("ann", 409)] {
      reply = join_with(join_code, name)
      expect reply.status() == status and not reply.contains("north-field")
    }

    for name in ["ann", "eve"] { expect log_in(name).get("/trials").status() == 200 }
    expect since.was_logged("/join") and since.places_reached("north-field").is_empty()
    expect count_writes_containing("north-field") == 0
  })
}

test "with no join code, the header is ignored" {
  with_server(() => expect join_with("anything", "eve").status() == 200)
}

test "a join code of under 16 characters stops the service from starting" {
  code = each<Text>("", "short", "north-field-202", "é".repeat(15))
  scenarios.run(main.main, autostart: false, () => {
    ended = run_command("JOIN_CODE={code}")
    expect ended.exit_code == 2
      and ended.stderr.contains("JOIN_CODE: must have at least 16 characters")
    expect code.is_empty() or not (ended.stderr + ended.stdout).contains(code)
  })
}

test "a join code of just 16 characters is enough" {
  code = each<Text>("north-field-2027", "é".repeat(16))
  scenarios.run(main.main, settings: ["JOIN_CODE={code}"], () => {
    expect join_with(none, "eve").status() == 403 and join_with(code, "eve").status() == 200
  })
}

test "logging out ends just that token, even after a restart" {
  with_server(() => {
    (first, second) = (sign_up("sam"), log_in("sam"))
    expect second.post("/logout", "").status() == 204
    expect [first, second].map(sam => sam.get("/assignments").status()) == [200, 401]

    kill()
    start([])
    expect [first, second].map(sam => sam.get("/assignments").status()) == [200, 401]
  })
}
