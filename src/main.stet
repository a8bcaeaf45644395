// params FOLDER COMMAND
import cli
import io
import json
import ./schema

// Keeps three copies of every parameter, and votes among them.
data Options {
  folder: cli.File,  // holds schema.json and the three copies
  command: Command,
}

type Command =
  | check  // print the values, and change nothing

Options is cli.Cli { folder as "FOLDER", command as "COMMAND" }

fn check(path: Path) {
  folder = io.Folder.open_to_read(path)
  for group in schema.parse(folder.read("schema.json")) {
    for parameter in group.parameters {
      Console.print("{group.name}.{parameter.name} = {schema.value_text(parameter.default)}")
    }
  }
}

fn main() -> u8 {
  options = cli.read<Options>("params") catch e { return cli.report(e) }
  check(options.folder.path()) catch e {
    return match e {
      io.Error(reason) => io.report(2, "params: {reason}")
      json.Error(reason) => io.report(2, "params: schema.json: {reason}")
      schema.Duplicate(reason) => io.report(2, "params: schema.json: {reason}")
    }
  }

  0
}
