// Reads the curator's four files, and prints the profile of her collection.
import cli
import io
import system
import ./catalog
import ./classes { Classes }
import ./collection { Collection }
import ./input
import ./labels { Mode }
import ./places { Places }
import ./reference { Reference }
import ./report

// Summarizes a mineral catalog by species, chemistry and locality.
data Options {
  catalog: cli.File,    // the catalog: CSV with number, minerals and locality
  species: cli.File,    // the reference list: CSV with name, status, formula and refers to
  places: cli.File,     // the hierarchy of places, as an indented outline
  rules: cli.File,      // the rules that give each species a class
  depth: Positive = 2,  // how many levels of places count as regions
  top: Positive = 10,   // how many entries to show in each ranking
  classes: Positive?,   // keep the N largest classes in the class tables, and join the rest
  read_labels: Bool,    // read labels such as "Calcite on Fluorite" in parts
}

type Positive = Int where it >= 1

Options is cli.Cli {
  catalog as "CATALOG",
  species as "--species FILE",
  places as "--places FILE",
  rules as "--rules FILE"
}

data Refusal { exit_code: u8, messages: List<Text> }

const mistake_code: u8 = 1
const unreadable_code: u8 = 2
const output_lost_code: u8 = 3

fn load<T: Owned>(file: cli.File, parse: fn(Str) -> T fails input.Mistakes) -> T {
  text = io.read_text(file.path()) catch e {
    advice = if e.reason is :not_utf8 { ". Save it again as UTF-8" } else { "" }
    fail Refusal { exit_code: unreadable_code, messages: ["{e.unquoted()}{advice}"] }
  }

  parse(text) catch e {
    messages = e.list.map(mistake => "{file.text()}:{mistake.line}: {mistake.problem}")
    fail Refusal { exit_code: mistake_code, messages }
  }
}

fn run(options: Options) {
  reference = load(options.species, text => Reference.read(text))
  classes = load(options.rules, text => Classes.read(text, reference))
  places = load(options.places, text => Places.read(text))
  mode = Mode.of(options.read_labels, reference)
  specimens = load(options.catalog, text => catalog.read(text, reference, places, mode))

  collection = Collection.new(reference, classes, places, specimens, mode)
  profile = report.write(collection, options.depth, options.top, options.classes)
  io.with_stdout(printer => printer(profile)) catch e {
    fail Refusal { exit_code: output_lost_code, messages: ["the report is incomplete: {e.text()}"] }
  }
}

fn main() -> u8 {
  options = cli.read<Options>("mineral-profile") catch e { return cli.report(e) }
  run(options) catch refusal {
    for message in refusal.messages {
      _ = io.report(refusal.exit_code, "mineral-profile: {system.unquoted_line(message)}")
    }

    return refusal.exit_code
  }

  0
}
