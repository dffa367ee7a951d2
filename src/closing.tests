// Closes folders in the source during a run, and puts secrets in them.
import file_details
import server/scenarios { read_file, write_file }
import ./helpers { finished, make_held_at, metadata }
import ./main

test "what's put below a folder after it's made private isn't open to others" with scenarios {
  scenarios.run(main.main, autostart: false, files: [("work/hr/2027/plan", "plan")], () => {
    (film, secret) = each(("video", "hr/2027/salaries"), ("hr/film", "hr/salaries"))
    write_file("work/{film}", "film")
    result = make_held_at("work/{film}", () => {
      file_details.chmod("work/hr", 0o700)
      write_file("work/{secret}", "secret")
    })

    expect result.exit_code == 0 and read_file("{finished()[0]}/{secret}") == "secret"
    expect metadata("{finished()[0]}/hr").mode == 0o700
  })
}
