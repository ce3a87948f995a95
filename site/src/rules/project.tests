import ./fixtures { both_gave_up, pin_of, run_from, tie_of, tied, tunnel_with }

test "a job that was saved before there were ties still opens" {
  saved = `{"tunnels":[{"id":"t","name":"Lane","first_shaft":"A","last_shaft":"B","length":9000,`
    + `"landmarks":[],"runs":[{"id":"r","crew":"Day","from":"last","log":"0 ST","pins":[]}]}]}`
  tunnel = json.decode<Project>(saved).tunnels[0]
  expect tunnel.runs.size == 1 and tunnel.ties == []
}

test "ties are saved, and a file's have to join two of its runs, with one to a reading" {
  job = Project { tunnels: [tied(both_gave_up, [tie_of(3060, 7140), tie_of(2040, 7500)])] }
  saved = json.encode(job)
  expect json.try_decode<Project>(saved) == job
  for damaged in [`"run-3","cable":7500`, `"run-1","cable":7500`, `"run-2","cable":7140`] {
    expect json.try_decode<Project>(saved.replace(`"run-2","cable":7500`, damaged)) is none
  }
}

test "a tie is removed from either reading, or with either run" {
  (tie, kept) = (tie_of(3060, 7140), tie_of(0, 0, runs: (3, 4)))
  tunnel = tied(both_gave_up[..] + both_gave_up[..], [tie, kept])
  reading = each(tie.one, tie.other)
  var untied = copy tunnel, deleted = copy tunnel
  untied.untie(reading)
  deleted.remove_run(reading.run_id)
  expect untied.ties == [kept] and deleted.ties == [kept] and deleted.runs.size == 3
}

test "a pin goes with its reading or its landmark" {
  var tunnel = tunnel_with([run_from(:first, [])])
  tunnel.save_run(run_from(:first, ["29 JN"], [pin_of(2900, "gully"), pin_of(5900, "bend")]))
  expect tunnel.runs.map(run => run.pins) == [[pin_of(2900, "gully")]]
  tunnel.remove_landmark("gully")
  expect tunnel.runs[0].pins == []
}

test "a tie goes when its reading is edited out of the log, and no other does" {
  var tunnel = tied(both_gave_up, [tie_of(3060, 7140), tie_of(2040, 7500)])
  tunnel.save_run(Run { ..tunnel.runs[1], from: :first, log: "71.40 CL\n75 SA" })
  expect tunnel.ties.size == 2
  tunnel.save_run(Run { ..tunnel.runs[1], log: "30.6 JN\n71.5 JN\n75 SA" })
  expect tunnel.ties == [tie_of(2040, 7500)]
}

test "reversing or saving a run keeps the tie on a line that can't be read" {
  var tunnel = tied([run_from(:first, ["50 JN", "30.6 JN"]), both_gave_up[1]], [tie_of(3060, 7140)])
  expect tunnel.with_run_reversed("run-1").ties.size == 1
  tunnel.save_run(Run { ..tunnel.runs[0], from: :last })
  expect tunnel.ties.size == 1
}
