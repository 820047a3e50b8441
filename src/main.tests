// One job from start to end. The tests of each subject are in end_to_end/.
import server/scenarios { read_file, run_command, write_file }
import ./end_to_end/stores { fixes_header }
import ./end_to_end/tool { output, with_tool }

const rooms_map = """
  source item(serial, room, site)
  target equipment(serial, room, site) key(serial)
  target location(room, site, warden) key(room)
  rule copy: item(s, r, t) -> equipment(s, r, t)
  rule located: equipment(_, r, t) -> location(r, t, _)
  """

test "a conflict in the second round is corrected, and the export has what the commands print"
    with scenarios {
  with_tool(() => {
    write_file("rooms.map", rooms_map)
    write_file("item.csv", "serial,room,site\nSN1,Lab,North\nSN2,Lab,South\nSN3,Lobby,\n")
    expect output("init db rooms.map") == ""
    expect output("load db item item.csv") == "item: 3 rows\n"
    expect output("chase db --rounds 1")
      == "round 1: 3 firings, 0 merges\nnot finished after 1 round\n"

    stopped = run_command("chase db")
    expect stopped.exit_code == 1 and stopped.stdout == "" and stopped.stderr.contains("item.csv:3")

    fix = `"item(_, ""Lab"", ""South"")",set,site,North,The lab is at North`
    write_file("fixes.csv", fixes_header + fix)
    expect output("correct db fixes.csv") == "1 correction, so the chase will start again\n"
    expect output("chase db")
      == "round 1: 3 firings, 0 merges\nround 2: 2 firings, 0 merges\nfinished after 2 rounds\n"

    expect output("export db --to out") == "equipment: 3 rows\nlocation: 2 rows\n3 unknowns\n"
    for (file, command) in [
      ("tables/equipment.csv", "show db equipment"),
      ("tables/location.csv", "show db location"),
      ("unknowns.csv", "unknowns db"),
      ("corrections.csv", "corrections db"),
    ] {
      expect read_file("out/{file}") == output(command)
    }
  })
}
