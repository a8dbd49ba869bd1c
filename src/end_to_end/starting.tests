// The options and network files that a worker refuses to start with.
import server/scenarios { CommandResult, main_host, run_command, start_command, wait, write_file }
import ../main { Hardware, Rack, in_hospital, story, usual }
import ../samples { hospital_file }
import ./lines { propose }

with scenarios, Hardware = Rack {}

test "a bad option or network file exits with 2" {
  in_hospital(() => {
    expect run_command("{usual} --jobs 0").exit_code == 2
    write_file("net.json", `{"switches":[],"cores":["x"],"links":{},"critical_areas":{}}`)
    expect run_command(usual)
      == CommandResult { exit_code: 2, stderr: "changeq: \"x\" isn't in the list of switches\n" }
  })
}

test "a network file is refused if a repeated or misspelled name would hide an area or a link" {
  in_hospital(() => {
    (right, wrong) = each(
      (`"theatres"`, `"icu"`),
      (`"backbone"`, `"office"`),
      (`"critical_areas"`, `"critical_area"`),
    )
    write_file("net.json", hospital_file.replace(right, wrong))
    expect run_command(usual).exit_code == 2
  })
}

test "the network file has to list every switch of an unfinished plan" {
  in_hospital(() => {
    process = start_command(usual)
    process.type_text(propose("p ann", ["office-1", "core-1", "icu-1"]))
    wait(9s)
    expect story(process.stdout()) == "p started, p step_confirmed, p started"
    main_host().kill()

    write_file("net.json", hospital_file.replace(each("office-1", "core-1", "icu-1"), "renamed"))
    ran = run_command(usual)
    expect ran.exit_code == 2 and ran.stderr.contains("unfinished work on")
  })
}
