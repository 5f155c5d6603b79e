// hoist FOLDER [--write] [--diff] [--unset] [--prune]
import cli
import io
import system
import ./audit { Harm }
import ./comment_limit { TooManyComments }
import ./disk { GroupRefused }
import ./plan { Plan }
import ./prune
import ./report
import ./tree { BadFile, Files }

// Moves settings that zones repeat up into their city's or country's file, and reports the lines
// saved. FOLDER holds COUNTRY.conf, COUNTRY/CITY.conf and COUNTRY/CITY/ZONE.conf, made of
// `key = value` and `unset key` lines. A line with @pin in its comment stays where it is.
data Options {
  folder: cli.File,
  write: Bool,  // change the files, which are otherwise only read
  diff: Bool,   // print the changes as a unified diff, before the report
  unset: Bool,  // add `unset key` lines where that saves lines. The service must understand them
  prune: Bool,  // delete the countries' and cities' files that end up blank, unless they're zones
}

Options is cli.Cli { folder as "FOLDER" }

type Failure =
  | no_files(folder: Text)
  | inherits(folder: Text, file: Text)
  | not_saved(io.Error)
  | not_printed(io.Error)

fn run(options: Options) {
  // Nothing is saved without --write, or before the files were parsed and the plan was audited.
  claim if not options.write { disk.save never called }
  claim before disk.save(_, saved, _) { tree.parse returned _ and audit.audit returned saved }
  claim never uses files except [
    files.read,
    io.Folder.open_to_edit,
    io.Folder.lock,
    disk.save,
    disk.delete,
  ]

  // Nothing is saved or printed for a folder that was found to inherit settings.
  claim before disk.save(_, _, _) { last disk.inherited_file returned none }
  claim before io.with_stdout(_) { last disk.inherited_file returned none }

  // The plan is audited against the files that were read.
  claim before audit.audit(given, _, _, _) {
    last disk.load returned loaded and identical(given, loaded)
  }

  // New unset lines are only planned, and only pass the audit, with --unset.
  claim before plan.for_files(_, may_unset) { may_unset == options.unset }
  claim before audit.audit(_, _, _, may_unset) { may_unset == options.unset }

  // The report has the audit's counts, and only says "Saved" once they were.
  claim before report.savings(reported, _, _) {
    last audit.audit returned passed and identical(reported, passed.tallies)
  }

  claim before report.savings(_, _, is_written) { is_written == (disk.save returned _) }

  // Only needless files are deleted, with both options, and once the audited text is saved.
  claim if not (options.prune and options.write) { disk.delete never called }
  claim before disk.delete(_, deleted) {
    disk.save returned _ and last prune.needless_files returned found and identical(deleted, found)
  }

  claim before prune.needless_files(given, changed) {
    last disk.load returned loaded
      and identical(given, loaded)
      and last audit.audit returned passed
      and identical(changed, passed.changed)
  }

  // The report is told that just those files were deleted, and only once they were.
  claim disk.delete.calls.size <= 1
  claim before report.deletions(listed, is_written) {
    if disk.delete called {
      is_written and last disk.delete(_, deleted) returned _ and identical(listed, deleted)
    } else {
      not is_written or listed.is_empty()
    }
  }

  path = options.folder.path()
  folder = if options.write { io.Folder.open_to_edit(path) } else { io.Folder.open_to_read(path) }
  _lock = folder.lock(shared: not options.write)
  files = disk.load(folder)
  if files.is_empty() { fail Failure.no_files(folder.name) }
  if disk.inherited_file(path, files) is some(file) { fail Failure.inherits(folder.name, file) }

  Plan { waves, tallies, missed_lines } = plan.for_files(files, options.unset)
  audited = audit.audit(files, waves, tallies, options.unset)
  needless: Files = if options.prune { prune.needless_files(files, audited.changed) } else { Map() }
  if options.write {
    {
      disk.save(folder, audited, files)
      if options.prune { disk.delete(folder, needless) }
    } catch io.Error(e) {
      fail Failure.not_saved(e)
    }
  }

  io.with_stdout(print => {
    if options.diff { print(report.changes(files, audited.changed, needless)) }
    print(report.savings(audited.tallies, audited.changed.size, options.write))
    print(report.new_unsets(audited.new_unsets))
    print(report.unset_hint(missed_lines))
    print(report.deletions(needless, options.write))
  }) catch e {
    fail Failure.not_printed(e)
  }
}

// There's no way to the files that goes around the claims above.
claim never uses files except [run]
claim never uses io.Folder.remove except [disk.delete]

const run_on_top = "Run hoist on the top of the tree."
const after_failed_save = "Every zone still has its settings. Run hoist again to finish."

fn main() -> u8 {
  options = cli.read<Options>("hoist") catch e { return cli.report(e) }
  run(options) catch failure {
    return match failure {
      BadFile(bad) => stop(1, bad.message())
      TooManyComments(refused) => stop(1, refused.message())
      io.Error(e) => stop(2, e.unquoted())
      Failure(:no_files(folder)) => stop(2, "{folder}: there are no {tree.extension} files")
      Failure(:inherits(folder, file)) =>
        stop(2, "{folder}: it seems to inherit settings from {file}. {run_on_top}")
      Failure(:not_saved(e)) => stop(3, "{e.unquoted()}. {after_failed_save}")
      GroupRefused(refused) => stop(3, "{refused.message()}. {after_failed_save}")
      Failure(:not_printed(e)) => stop(3, "the report is incomplete: {e.unquoted()}")
      Harm(harm) => stop(4, "a bug in hoist was caught, and nothing was written: {harm}")
    }
  }

  0
}

fn stop(exit_code: u8, message: Str) -> u8 {
  io.report(exit_code, "hoist: {system.unquoted_line(message)}")
}
