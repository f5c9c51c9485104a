// parish-pages HISTORY SITE
import cli
import error
import io
import system
import ./history { History }
import ./permissions
import ./publishing
import ./reading { Problem }
import ./warnings

// Reads the file HISTORY, and writes a page for each of its villages and parishes to the folder
// SITE.
data Options { history: cli.File, site: cli.File }

Options is cli.Cli { history as "HISTORY", site as "SITE" }

const history_refused: u8 = 1
const file_trouble: u8 = 2

fn print_problem(file: cli.File, problem: Problem) {
  place = if problem.line is some(line) { "{file.text()}:{line}" } else { "{file.text()}" }
  io.print_error("{place}: {problem.message}")
}

fn report(message: Str) -> u8 {
  io.report(file_trouble, "parish-pages: {system.unquoted_line(message)}")
}

// The limits don't trust a link that's inside the folder above the site's, and they hide the link
// too. So the program can neither find the real path nor tell their denial from the disk's.
fn report_denial(message: Str) -> u8 {
  report("{message}. If either path goes through a symbolic link, give the real path instead")
}

fn counts(known: History) -> Text {
  chapels = known.parishes.count(parish => parish.is_only_a_chapel())
  villages = known.villages.size.with_noun("village", "villages")
  parishes = (known.parishes.size - chapels).with_noun("parish", "parishes")
  if chapels == 0 { return "{villages} and {parishes}" }
  "{villages}, {parishes} and {chapels.with_noun("chapel", "chapels")}"
}

// A history that's refused changes no page.
claim before publishing.publish(_, _) { reading.parse returned _ }
claim never uses files except [io.read, publishing.publish]

fn build(options: Options) {
  history = reading.parse(io.read(options.history.path()))
  publishing.publish(
    options.site.setting(),
    history,
    path => io.print_error(
      "{options.site.text()}: warning: a file that was put here during a build is kept as {path}"
    ),
  )
  for warning in warnings.find(history) {
    io.print_error("{options.history.text()}: warning: {warning}")
  }

  Console.print("Wrote pages for {counts(history)} to {options.site.text()}")
}

fn main() -> u8 {
  options = cli.read<Options>("parish-pages") catch e { return cli.report(e) }
  build(options) catch failure {
    return match failure {
      reading.Refusal(refusal) => {
        for problem in refusal.problems { print_problem(options.history, problem) }
        history_refused
      }
      publishing.ForeignFile(file) => report(
        "won't replace {options.site.text()}, since it holds {file.name}, which no build wrote"
      )
      permissions.UnkeptGroup(unkept) => report(
        "won't replace {options.site.text()}, since its group ({unkept.group}) can't be kept, and has other rights than everyone else"
      )
      io.Error(reason) if reason.reason is :denied and reason.path == options.history.text() =>
        report_denial(reason.unquoted())
      io.Error(reason) => report(reason.unquoted())
      error.Error(reason) if reason.cause is :denied =>
        report_denial("can't save the site: {reason.operator_message()}")
      error.Error(reason) => report("can't save the site: {reason.operator_message()}")
    }
  }

  0
}
