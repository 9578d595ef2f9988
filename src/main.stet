// The command line: its options, files, messages and exit codes.
import cli
import io
import system
import ./bounds
import ./decoder
import ./encoder
import ./mesh { Mesh, Surface, drawn }
import ./obj
import ./obj_spec { Model, model_of }
import ./packer { Packer }
import ./parts { IndexWidth }
import ./reports
import ./scaling { Scale, unscaled }

// Only `pack` changes a file.
claim never uses files except [files.read, pack]

// Packs Wavefront OBJ models into aligned vertex and index buffers.
type Command =
  | pack(model: cli.File, PackOptions)  // pack a text model into a binary file
  | validate(file: cli.File)            // check a packed file, and count what it holds
  | bounds(file: cli.File)              // print the least and greatest x, y and z of a packed file
  | print(file: cli.File)               // print a packed file as an OBJ model

data PackOptions {
  out: cli.File,               // the file to write
  index_bits: IndexBits = 16,  // the width of an index: 8, 16 or 32
  concave: Bool,               // also pack concave faces, and faces with holes
  scale: Scale = unscaled,     // multiply positions by one factor, or by three, as in -1,1,1
}

type IndexBits = Int where IndexWidth.with_bits(it) is not none, "must be 8, 16 or 32"

Command is cli.Cli
PackOptions is cli.Cli { out as "-o --out FILE", scale as "--scale FACTORS" }

// Each case holds the message for the user.
type Failure = bad_input(Text) | bad_command(Text)

// Rule 1: each group draws just the triangles of the model's faces on its surface, in order and
// corner for corner, and each surface that has any has one group.
spec fn draws(mesh: Mesh, model: Model) -> Bool {
  (every group in mesh.groups { drawn(group.parts) == model.triangles(group.surface) })
    and every surface: Surface {
      model.triangles(surface) == [] or mesh.groups.count(group => group.surface == surface) == 1
    }
}

type Lines = ProofOnly<List<List<u8>>>

fn with_line(lines: Lines, line: [u8]) -> Lines { proof_only(lines + [line]) }

// A mesh, and the lines that it was made from.
type Packed { mesh: Mesh, lines: Lines, options: obj.Options }
  // The lines don't end in the middle of a statement, and the mesh draws their faces.
  claim model_of(@lines, @options) returns model
    and model.context.continued == []
    and draws(@mesh, model)

fn read_model(model: cli.File, width: IndexWidth, options: obj.Options) -> Packed {
  claim if succeeds { result.mesh.width == width and result.options == options }

  var reader = obj.Reader.new(options), packer = Packer.new(width)
  var lines: Lines = proof_only([])
  io.reader(model.path()).each_line(line => {
    invariant packer.width == width
    invariant model_of(lines, options) returns so_far
      and reader.context() == so_far.context
      and every surface: Surface { packer.triangles(surface) == so_far.triangles(surface) }

    proof obj_spec.one_more_line(lines, line, options)
    lines = with_line(lines, line)
    reader.read_line(line, (surface, triangles) => packer.add(surface, triangles))
  })

  reader.finish()
  if reader.skipped > 0 {
    skipped = reader.skipped.with_noun("line or point statement", "line or point statements")
    io.print_error("meshpack: {model.text()}: warning: left out {skipped}")
  }

  if packer.is_empty() {
    fail Failure.bad_input("{model.text()}: the model has no faces")
  }

  mesh = packer.finish()
  reader.check_rounding(bounds.of(mesh))
  Packed { mesh, lines, options }
}

fn pack(model: cli.File, out: Path, width: IndexWidth, options: obj.Options) {
  // The output isn't touched until the whole model has been read, or if it is the model.
  claim before io.save_or_print(path, _) {
    path == out and read_model returned _ and io.is_same_file(model.path(), out) returned false
  }

  // No file is changed in any other way.
  claim never uses files except [files.read, io.save_or_print]

  // What's encoded is the mesh that was read, with the chosen index width and options.
  claim before encoder.encode(mesh) {
    mesh.width == width and any read_model(_, _, _) returned packed {
      packed.mesh == mesh and packed.options == options
    }
  }

  if io.is_same_file(model.path(), out) { fail Failure.bad_command("--out is the model itself") }

  packed = read_model(model, width, options) catch obj.Error(e) {
    fail Failure.bad_input("{model.text()}:{e.line}: {e.mistake.message}")
  }

  io.save_or_print(out, add => add(encoder.encode(packed.mesh)))
}

fn read_mesh(file: cli.File) -> Mesh {
  bytes = io.reader(file.path()).read_all()
  decoder.decode(bytes) catch e {
    fail Failure.bad_input("{file.text()}: byte {e.offset}: {e.fault.message}")
  }
}

// Unlike `Console.print`, this fails if the output is lost.
fn print_line(text: Str) { io.with_stdout(add => add("{text}\n")) }

fn run(command: Command) {
  match command {
    :pack(model, options) => {
      width = IndexWidth.with_bits(options.index_bits) else panic("the option was checked")
      reading = obj.Options { may_recut: options.concave, scale: options.scale }
      pack(model, options.out.path(), width, reading)
    }
    :validate(file) => print_line("valid: {reports.summary(read_mesh(file))}")
    :bounds(file) => print_line(reports.bounds_text(bounds.of(read_mesh(file))))
    :print(file) => {
      mesh = read_mesh(file)
      io.with_stdout(add => reports.write_obj(mesh, add))
    }
  }
}

// Prints the message on standard error, with any control characters escaped, and returns the code.
fn report(exit_code: u8, message: Str) -> u8 {
  io.report(exit_code, "meshpack: {system.unquoted_line(message)}")
}

fn main() -> u8 {
  command = cli.read<Command>("meshpack", reject_repeats: true) catch e { return cli.report(e) }
  run(command) catch e {
    return match e {
      Failure(:bad_input(message)) => report(1, message)
      Failure(:bad_command(message)) => report(2, message)
      io.Error(error) => report(2, "{error.unquoted()}")
    }
  }

  0
}
