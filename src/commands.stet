// Turns the user's arguments, such as "web: npm start", into commands with distinct names.

const name_characters =
  ascii_set_where(c => c is 'a'..='z' | 'A'..='Z' | '0'..='9' | '_' | '-' | '.')

// A name labels lines and names log files, so it has no spaces, slashes or control characters.
pub type Name = Text where is_name(it)

pub data Job { name: Name, shell_line: Text, has_terminals: Bool = false }

pub type Problem = empty_command(position: Int) | repeated_name(Name) | unknown_name(Text)

pub fn Problem.message(self) -> Text {
  match self {
    :empty_command(position) => "command {position} is empty"
    :repeated_name(name) => "two commands are named {name}"
    :unknown_name(name) => "--pipes: no command is named {name}"
  }
}

fn is_name(text: Str) -> Bool {
  not text.is_empty() and text.bytes.all(byte => name_characters.has(byte))
}

// A command that the user didn't name is named after its program, with a number if that's taken.
pub fn parse(arguments: [Text]) -> List<Job> {
  // No two commands share a name, so they can't share a label or a log.
  claim if succeeds {
    result.size == arguments.size and every i in 0..result.size {
      every j in 0..i { result[i].name != result[j].name }
    }
  }

  var taken = Set<Text>()
  for index, argument in arguments {
    invariant has_given_names(taken, arguments[..index]) and have_distinct_names(arguments[..index])

    (some(name), _) = split_name(argument) else continue
    if taken.has(name) { fail Problem.repeated_name(name) }
    taken.add(name)
  }

  var jobs = List<Job>()
  for index, argument in arguments {
    invariant jobs.size == index and has_given_names(taken, arguments)
    invariant every job in jobs { taken.has(job.name) }
    invariant every i in 0..index {
      (every j in 0..i { jobs[i].name != jobs[j].name })
        and every j in index..arguments.size { split_name(arguments[j]).0 != jobs[i].name }
    }

    (given_name, shell_line) = split_name(argument)
    if shell_line.is_blank() { fail Problem.empty_command(index + 1) }
    name = given_name else free_name(program_name(shell_line), taken)
    taken.add(name)
    jobs.push(Job { name, shell_line })
  }

  jobs
}

// With --tty, every command gets terminals but those that `piped` names.
pub fn choose_terminals(edit jobs: [Job], is_tty: Bool, piped: [Text]) {
  for name in piped {
    if not jobs.any(job => job.name == name) { fail Problem.unknown_name(name) }
  }

  for edit job in jobs { job.has_terminals = is_tty and not piped.has(job.name) }
}

spec fn has_given_names(taken: Set<Text>, arguments: [Text]) -> Bool {
  every argument in arguments {
    if split_name(argument).0 is some(name) { taken.has(name) }
  }
}

spec fn have_distinct_names(arguments: [Text]) -> Bool {
  every i in 0..arguments.size {
    every j in 0..i {
      if split_name(arguments[i]).0 is some(name) { split_name(arguments[j]).0 != name }
    }
  }
}

fn split_name(argument: Str) -> (Name?, Text) {
  if argument.cut(':') is (prefix, some(rest)) and Name.of(prefix) is some(name) {
    return (name, rest.trim_start())
  }

  (none, argument)
}

// Looks past leading variables, as in `PORT=80 ./bin/serve`.
fn program_name(shell_line: Str) -> Name {
  program = shell_line.words().first_where(word => not word.contains("=")) else ""
  Name.of(program.split('/').last() else "") else "command"
}

fn free_name(wanted: Name, taken: Set<Text>) -> Name {
  claim not taken.has(result)

  var name = wanted, number = 1
  while taken.has(name) {
    number += 1
    name = "{wanted}-{number}"
  }

  name
}
