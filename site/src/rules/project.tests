import ./fixtures { both_gave_up, tie_of, tied }

test "a job that was saved before there were ties still opens" {
  saved = `{"tunnels":[{"id":"t","name":"Lane","first_shaft":"A","last_shaft":"B","length":9000,`
    + `"landmarks":[],"runs":[{"id":"r","crew":"Day","from":"last","log":"0 ST","pins":[]}]}]}`
  tunnel = json.decode<Project>(saved).tunnels[0]
  expect tunnel.runs.size == 1 and tunnel.ties == []
}

test "ties are saved, and a file's have to join two of its runs, with one to a reading" {
  job = Project { tunnels: [tied(both_gave_up, [tie_of(3060, 7140), tie_of(2040, 7500)])] }
  saved = json.encode(job)
  expect json.try_decode<Project>(saved) == job
  for damaged in [`"run-3","cable":7500`, `"run-1","cable":7500`, `"run-2","cable":7140`] {
    expect json.try_decode<Project>(saved.replace(`"run-2","cable":7500`, damaged)) is none
  }
}

test "a tie is removed from either reading, or with either run" {
  (tie, kept) = (tie_of(3060, 7140), tie_of(0, 0, runs: (3, 4)))
  tunnel = tied(both_gave_up[..] + both_gave_up[..], [tie, kept])
  reading = each(tie.one, tie.other)
  var untied = copy tunnel, deleted = copy tunnel
  untied.untie(reading)
  deleted.remove_run(reading.run_id)
  expect untied.ties == [kept] and deleted.ties == [kept] and deleted.runs.size == 3
}
