// Input files that can't be used, and the file that --out names.
import server/scenarios { CommandResult, check_all_or_nothing, read_file, run_command, write_file }
import ./inputs { Inputs, Maker, bore_rule, header, input_options, seals }

with scenarios

test "a file that can't be used stops the run, and leaves the last report" {
  seals("", "").on_machine(() => {
    expect run_command("{input_options} -o x.csv").stdout == "" and read_file("x.csv") == header
    write_file("t.csv", "No,ID\n")
    expect run_command("{input_options} -o x.csv")
      == CommandResult { exit_code: 2, stderr: "crossref: t.csv: there's no column \"Rating\"\n" }
    expect read_file("x.csv") == header
    expect run_command(input_options.replace("r.json", "gone"))
      == CommandResult { exit_code: 2, stderr: "crossref: gone: no such file or folder\n" }
    expect run_command("{input_options} --max-blockers -1").exit_code == 2
  })
}

test "a repeated part number stops the run" {
  ours = Maker("no,bore\nK1,25 h5\nK2,25 h6\nK1,30 h6\n")
  expect Inputs(Maker("no,bore\nT1,25 h6\n"), ours, bore_rule).run() == CommandResult {
    exit_code: 2,
    stderr: "crossref: o.csv: line 4: part K1 is also on line 2\n",
  }
}

test "a damaged file never crashes the command" (position: u16, new_byte: u8?) {
  name = each("t.csv", "o.csv", "m.json", "r.json")
  inputs = seals("T1,1-1/4 ±1/64,50 @ 70 F; 9 @ 200 F,red", "S1,31.75 h11,4 @ 0..99 C,red")
  inputs.on_machine(() => {
    var bytes = scenarios.read_file_bytes(name) else panic("it was just written")
    index = Int(position) % bytes.size
    if new_byte is some(byte) { bytes[index] = byte } else { bytes.truncate(index) }
    write_file(name, bytes)
    expect run_command(input_options).exit_code <= 2
  })
}

test "the report never overwrites an input" {
  name = each("t.csv", "o.csv", "m.json", "r.json")
  expect seals("", "").run("-o ./{name}")
    == CommandResult { exit_code: 2, stderr: "crossref: --out would overwrite {name}\n" }
}

test "a report that can't be saved makes the exit code 3" {
  expect seals("", "").run("-o nowhere/x.csv").exit_code == 3
}

test "whatever fails, the report is the old one or the new one" {
  seals("T1,1 ±0.001,50,red", "S1,25.4 ±0.0254,4,red").on_machine(() => {
    write_file("x.csv", "the old report")
    check_all_or_nothing("{input_options} -o x.csv")
  })
}
