// The verdicts that have been reached on this visit. Each is found by its own blueprint, so none
// can be shown for another floor.
import ./background
import ./rules/blueprint { Blueprint }
import ./rules/design { Design }
import ./rules/verdict { Report, check }

pub var reports = Map<Blueprint, Report>()

pub fn report_on(design: Design) -> Report {
  if @reports.get(design.blueprint) is some(known) { return known }
  report = await background.run(() => check(design))
  @reports[report.blueprint] = report
  report
}
