// The command that drives the store. src/options.stet has its command line, src/commands.stet has
// what each command does, and src/messages.stet has its errors.
import cli
import io
import system { Stdin }
import ./commands
import ./draft { Draft }
import ./file_model { are_readers_locked_out }
import ./input { Input }
import ./messages { report_any_failure }
import ./options { Command, Options }
import ./store
import ./table_file { TableFile }

// Outside a draft, no command writes a block unless it has locked the readers out.
claim never uses io.File.write_at except [TableFile.write_synced, draft.begin, Draft.write]
claim before TableFile.write_synced(table, _, _) { are_readers_locked_out(table) }

// Every reader locks the table through one function, under which nothing is printed.
claim never uses io.File.lock except [store.without_writers, store.without_readers]

// Only a scan, which saves nothing, reads its input without making sure that it stays still.
claim never uses Stdin except [Input.new, Input.read_line, commands.scan]

fn run(folder: Path, command: Command) -> u8 {
  match command {
    :create(settings) => commands.create(folder, settings.layout())
    :put(barcode, aisle, shelf, flags) => commands.put(folder, barcode, aisle, shelf, flags.explain)
    :get(barcode) => commands.get(folder, barcode)
    :scan => commands.scan(folder)
    :delete(barcode) => commands.delete(folder, barcode)
    :load => commands.load(folder)
    :reset(flags) => commands.reset(folder, flags.preview)
    :grow => commands.grow(folder)
    :list(aisle, shelf) => commands.list(folder, aisle, shelf)
    :check => commands.check(folder)
  }
}

fn main() -> u8 {
  options = cli.read<Options>("cuckoo") catch e { return cli.report(e) }
  report_any_failure(() => run(options.folder.path(), options.command))
}
