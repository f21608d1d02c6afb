const bare = Machine { name: "WS-1", owner: "Ann", department: :sales }

test "the latest launch is the last use, whatever order the log is in" {
  expect Install(:quill, [200, 3, 40]).last_use == 3
  expect Install(:quill, []).last_use is none
}

test "a period includes its first day, and not the day before" {
  installs = [
    Install(:reel, [90]),
    Install(:tally, [91]),
    Install(:quill, [0]),
    Install(:lumen, []),
  ]
  expect Machine { ..bare, installs }.used_apps(90) == [:quill, :reel]
}

test "a machine stops reporting after 14 days of silence" {
  expect Machine { ..bare, last_report: 14 }.is_reporting()
  expect not Machine { ..bare, last_report: 15 }.is_reporting()
}
