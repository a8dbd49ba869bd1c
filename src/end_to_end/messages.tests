// Which lines of input are accepted, and how the others are refused.
import json
import server/scenarios { run_command, write_file }
import ../main { Hardware, Rack, expect_run, in_hospital, story, usual }
import ../protocol { Notice }
import ./lines { ask, jumbo, propose, told }
import ./saved_states { ticket_r1, with_checksum }

with scenarios, Hardware = Rack {}

test "each kind of message is understood, and a bad line is refused by itself" {
  lines = [
    `{"type":"link_down","link":"icu-south"}`,
    `{"type":"link_up","link":"office"}`,
    `{"type":"revoke_windows","area":"lab"}`,
    `{"type":"window","area":"lab","from":"2027-01-01T00:00:00Z","until":"9999-01-01T00:00:00Z"}`,
    "",
    `nonsense`,
    `{"type":"request","id":"x","requester":"bo","switch":"icu-1","settings":{}}`,
    `{"type":"repaired","switch":"icu-1"}`,
    `{"type":"request","id":"a","requester":"bo","switch":"icu-1","settings":{"mtu":null}}`,
    `{"type":"request","id":"b","requester":"bo","switch":"lab-1","settings":{"mtu":"9000"}}`,
    `{"type":"withdraw","id":"a"}`,
  ]

  in_hospital(() => {
    ran = run_command(usual, input: lines.join("\n"))
    expect story(ran.stdout)
      == "line noted, ".repeat(4)
        + "line refused, x refused, line refused, a withdrawn, line noted, b started, b confirmed"
    expect ran.stdout.contains(told("refused 7 x bo", "a request needs at least one setting"))
  })
}

test "an unknown member is refused without a second line number" {
  in_hospital(() => {
    lines: List<Text> = [
      `{"type":"link_down","link":"office"}`,
      `{"type":"link_up","link":"office"}`,
      `{"type":"request","id":"r1","requester":"ann","switch":"icu-1","settings":{"vlan":"20"},`
        + `"note":"x"}`,
      `{"type":"plan","id":"p1","requester":"ed","steps":[`
        + `{"switch":"icu-1","settings":{"mtu":"9000"},"note":"x"}]}`,
      `{"type":"link_down","link":"office","note":"x"}`,
      `{"type":"link_down","lnk":"office"}`,
    ]

    expect_run(lines.map(line => "{line}\n"), 0, [
      told("noted 1"),
      told("noted 2"),
      told("refused 3 r1 ann", "the name at column 89 isn't allowed here"),
      told("refused 4 p1 ed", `"steps[0]": the name at column 96 isn't allowed here`),
      told("refused 5", "the name at column 37 isn't allowed here"),
      told("refused 6", "lnk isn't allowed here. Did you mean link?"),
    ])
  })
}

test "a setting needs a name, and any other reason to refuse it comes first" {
  in_hospital(() => {
    input = [
      ask("r2 bo icu-1", `{"":"1","mtu":"9000"}`),
      propose("p1 ed", ["office-1 {jumbo}", `icu-1 {"":null}`]),
      ask("r3 cy icu-9", `{"":"1"}`),
      ask("r2 bo icu-1", jumbo),
      ask("r2 bo icu-1", `{"":"1"}`),
      propose("p1 ed", [`icu-1 {"":null}`, "icu-1"]),
    ]

    nameless = "a setting needs a name"
    expect_run(input, 0, [
      told("refused 1 r2 bo", nameless),
      told("refused 2 p1 ed", nameless),
      told("refused 3 r3 cy", "there's no such switch"),
      told("refused 5 r2 bo", "an unfinished request has that id"),
      told("refused 6 p1 ed", "a plan needs at least one step, and can name a switch only once"),
      told("started r2 bo icu-1"),
      told("confirmed r2 bo icu-1"),
    ])
  })
}

test "a nameless setting that an earlier release accepted is still carried out" {
  in_hospital(() => {
    waiting = ticket_r1.replace("vlan", "")
    write_file("state/state.json", with_checksum("\{\"waiting\":[{waiting}],\"next_number\":1}"))
    expect_run([], 0, [told("started r1 ann icu-1"), told("confirmed r1 ann icu-1")])
  })
}

test "whatever would refuse a request refuses a plan, before the rule about its steps does" {
  in_hospital(() => {
    (line, reason) = each(
      (propose("p ann", ["icu-1", "icu-1 \{}"]), "a request needs at least one setting"),
      (propose("p ann", []).replace(`"p"`, `" "`), `"id": can't be blank`),
      (propose("p ann", []).replace("ann", ""), `"requester": can't be blank`),
      (propose("p ann", ["icu-1", "icu-1", "icu-9"]), "there's no such switch"),
      (propose("a ann", []), "an unfinished request has that id"),
    )

    ran = run_command(usual, input: ask("a ann lab-1") + line)
    expect ran.stdout.lines().map(notice => json.decode<Notice>(notice).reason else "")
      == [reason, "no working path would be left to lab"]
  })
}
