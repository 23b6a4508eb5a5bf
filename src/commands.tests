fn names(arguments: [Text]) -> Text { parse(arguments).map(job => job.name).join(" ") }

test "a name comes before a colon" {
  expect parse(["web: npm run build:watch"])
    == [Job { name: "web", shell_line: "npm run build:watch" }]
  expect parse(["npm run build:watch"]) == [Job { name: "npm", shell_line: "npm run build:watch" }]
}

test "a command with no name is named after its program" {
  expect names(["PORT=80 ./bin/serve -v", "(cd a; make)", "A=1"]) == "serve command command-2"
  expect names(["make a", "make b", "make-2: true", "make c"]) == "make make-3 make-2 make-4"
}

test "a name can't lead out of the folder of logs" { expect names(["../up: true"]) == "command" }

test "mistakes are refused" {
  expect parse(["true", "web: "]) fails Problem.empty_command(2)
  expect parse([""]) fails Problem.empty_command(1)
  expect parse(["a: true", "a: false"]) fails Problem.repeated_name("a")
}

table Argument | text: Text {
  unnamed      | "make"
  named        | "make: true"
  numbered     | "make-2: true"
  other        | "make-2"
}

test "no two commands share a name" (arguments: List<Argument>) {
  jobs = parse(arguments.map(argument => argument.text)) catch _ {
    expect arguments.count(it => it is :named) > 1 or arguments.count(it => it is :numbered) > 1
    return
  }

  expect Set.of(jobs.map(job => job.name)).size == arguments.size
}

test "--pipes keeps just the commands that it names off terminals" {
  var jobs = parse(["make a", "make b", "db: true"])
  choose_terminals(edit jobs, false, ["db"])
  expect jobs.map(job => job.has_terminals) == [false, false, false]
  choose_terminals(edit jobs, true, ["db", "make-2", "db"])
  expect jobs.map(job => job.has_terminals) == [true, false, false]
}
