// Takes a backup of the built server's data and restores it, as README.md says to.
import exec
import web
import ./built

const header = "from_m,to_m,roughness_iri,rutting_mm\n"

fn run_command(command: exec.Command) {
  if exec.run(command).code() != 0 { panic("{command.words()} failed") }
}

fn start() -> exec.Child { built.start([exec.EnvVar { name: "DATA", value: "data" }]) }

fn upload(api: web.Client, name: Str, start_point: Str, file: Str) {
  run = built.Upload { route: "A1", date: "2026-06-01", start: start_point, file }
  status = built.upload(api, name, run)
  if status != 200 { panic("{name} got {status}") }
}

fn main() {
  var server = start()
  var api = built.engineer()
  route = `{"start_cm":0,"end_cm":4000,"lanes":["1"],"reference_points":{"west":0,"bridge":2000}}`
  _ = api.request("/routes/A1", web.Request { method: "PUT", body: :json(route) })
  first_file = header + "0,10,1,1\n"
  upload(api, "june", "west", first_file)
  built.stop(server)
  run_command("cp -a data backup")

  server = start()
  upload(api, "june", "west", header + "0,10,2,2\n")
  upload(api, "july", "bridge", header + "0,10,3,3\n")
  built.stop(server)
  run_command("mv data data.damaged")
  run_command("cp -a backup data")

  server = start()
  api = built.log_in("ann")
  built.merge_again(api)
  restored = """
    A1,1,0,1000,measured,1.000,1.000,2026-06-01,june
    A1,1,1000,4000,gap,,,,
    """
  built.expect_rows(api, restored)
  built.expect_reply(api, "/runs/june/file", first_file)
  :response(july) = api.send("/runs/july/file", web.Request {}) else panic("no reply")
  if july.status != 404 { panic("july's file got {july.status}") }

  built.stop(server)
}
