// Fills the built server's memory, kills it, and starts it again with the same memory.
import exec
import ./built

const route = `{"start_cm":0,"end_cm":200000000,"lanes":["1"],"reference_points":{"west":0}}`

fn start() -> exec.Child {
  built.start([exec.EnvVar { name: "STET_MEMORY", value: "96M" }])
}

fn main() {
  var server = start()
  api = built.engineer()
  var file = "from_m,to_m,roughness_iri,rutting_mm\n"
  for row in 0..2_100 { file.add("{row * 10},{row * 10 + 10},1,1\n") }

  var count = 0
  while built.put(api, "/routes/A{count}", :json(route)) == 204
      and built.upload(api, "run{count}", built.Upload { route: "A{count}", file }) == 200 {
    count += 1
  }

  if count < 100 { panic("there was room for only {count} runs") }

  _ = exec.stop(server, :kill, 0s)
  server = start()
  built.wait_for_merge(api, "A{count - 1}")
  built.stop(server)
}
