// clanbook CLAN
import cli
import io
import system
import ./clan

// Collects the branches' returns for a new edition of a clan's genealogy.
data Options { clan_file: cli.File }

Options is cli.Cli { clan_file as "CLAN" }

fn report(exit_code: u8, message: Str) -> u8 {
  io.report(exit_code, "clanbook: {system.unquoted_line(message)}")
}

fn main() -> u8 {
  options = cli.read<Options>("clanbook") catch e { return cli.report(e) }
  the_clan = clan.parse(io.read(options.clan_file.path())) catch e {
    return report(2, "can't use the clan's file: {e}")
  }

  Console.print("{the_clan.old_edition.entries.size} people in {the_clan.branches.size} branches")
  0
}
