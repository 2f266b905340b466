// Reads the files that the command line names.
import cli
import io
import /src/failure { Failure }
import /src/options { Options }
import /src/survey { Fracture, FractureSet, Wall }

pub data Inputs { fractures: List<Fracture>, walls: List<Wall>, given_sets: List<FractureSet>? }

fn load<T: Owned, E: Shown>(file: cli.File, parse: fn(Str) -> T fails E) -> T {
  text = io.read_text(file.path()) catch e { fail Failure.bad_input("{e.unquoted()}") }
  parse(text) catch e { fail Failure.bad_input("{file.text()}: {e}") }
}

pub fn Inputs.read(options: Options) -> Inputs {
  // It has all that was read, and it has sets just when a file of them was named.
  claim if succeeds {
    last survey.read_fractures(_) returned fractures
      and identical(result.fractures, fractures)
      and last survey.read_walls(_) returned walls
      and identical(result.walls, walls)
      and if options.sets is none {
        result.given_sets is none
      } else {
        last survey.read_sets(_) returned given and identical(result.given_sets, some(given))
      }
  }

  Inputs {
    fractures: load(options.fractures, survey.read_fractures),
    walls: load(options.walls, survey.read_walls),
    given_sets: options.sets.map(file => load(file, survey.read_sets)),
  }
}
