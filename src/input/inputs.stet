// Reads the files that the command line names.
import cli
import io
import /src/failure { Failure }
import /src/options { Options }
import /src/survey { Fracture, FractureSet, Wall }
import ./fractures_file
import ./sets_file
import ./walls_file

pub data Inputs { fractures: List<Fracture>, walls: List<Wall>, given_sets: List<FractureSet>? }

fn load<T: Owned, E: Shown>(file: cli.File, parse: fn(Str) -> T fails E) -> T {
  text = io.read_text(file.path()) catch e { fail Failure.bad_input("{e.unquoted()}") }
  parse(text) catch e { fail Failure.bad_input("{file.text()}: {e}") }
}

pub fn Inputs.read(options: Options) -> Inputs {
  // It has all that was read, and it has sets just when a file of them was named.
  claim if succeeds {
    last fractures_file.parse(_) returned fractures
      and identical(result.fractures, fractures)
      and last walls_file.parse(_) returned walls
      and identical(result.walls, walls)
      and if options.sets is none {
        result.given_sets is none
      } else {
        last sets_file.parse(_) returned given and identical(result.given_sets, some(given))
      }
  }

  Inputs {
    fractures: load(options.fractures, fractures_file.parse),
    walls: load(options.walls, walls_file.parse),
    given_sets: options.sets.map(file => load(file, sets_file.parse)),
  }
}
