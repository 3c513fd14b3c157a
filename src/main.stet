// The command that drives the library in coverage/.
import cli
import io
import system
import ./coverage/causation { Rule }
import ./coverage/comparison { Comparison }
import ./coverage/ledger { Ledger }
import ./coverage/pricing { Pricing }
import ./coverage/review { Review }
import ./input { BadInput, read_claims, read_policy }
import ./json_report
import ./text_report

// Decides which parts of household losses a policy covers, and what it would pay.
type Command =
  | policy(PolicyOptions)  // show the policy that a wording and its endorsements make
  | decide(claims: cli.FileOrDash, DecideOptions)  // decide each claim under one policy
  | compare(claims: cli.FileOrDash, CompareOptions)  // show what a new policy would change
  | pay(claims: cli.FileOrDash, DecideOptions)  // say what each claim would be paid
  | price(claims: cli.FileOrDash, CompareOptions)  // show which payments a new policy would change

data PolicyOptions {
  wording: cli.File,
  endorsement: List<cli.File>,  // applied in the order given
  json: Bool,                   // print JSON
}

data DecideOptions {
  rule: Rule,  // how multiple causes are weighed
  wording: cli.File,
  endorsement: List<cli.File>,  // applied in the order given
  json: Bool,                   // print JSON
}

data CompareOptions {
  rule: Rule,  // how multiple causes are weighed
  old_wording: cli.File,
  old_endorsement: List<cli.File>,  // applied in the order given
  new_wording: cli.File,
  new_endorsement: List<cli.File>,  // applied in the order given
  json: Bool,                       // print JSON
}

Command is cli.Cli
DecideOptions is cli.Cli { rule as "--rule" }
CompareOptions is cli.Cli { rule as "--rule" }

fn show_policy(options: PolicyOptions) -> Text {
  policy = read_policy(options.wording, options.endorsement)
  if options.json { return json_report.of_policy(policy) }
  text_report.of_policy(policy)
}

fn decide(claims: cli.FileOrDash, options: DecideOptions) -> Text {
  var review = Review(read_policy(options.wording, options.endorsement), options.rule)
  portfolio = read_claims(claims, loss => review.add(loss))
  if options.json { return json_report.of_review(review, portfolio) }
  text_report.of_review(review, portfolio)
}

fn compare(claims: cli.FileOrDash, options: CompareOptions) -> Text {
  old_policy = read_policy(options.old_wording, options.old_endorsement)
  new_policy = read_policy(options.new_wording, options.new_endorsement)
  var comparison = Comparison(old_policy, new_policy, options.rule)
  portfolio = read_claims(claims, loss => comparison.add(loss))
  if options.json { return json_report.of_comparison(comparison, portfolio) }
  text_report.of_comparison(comparison, portfolio)
}

fn pay(claims: cli.FileOrDash, options: DecideOptions) -> Text {
  var ledger = Ledger(read_policy(options.wording, options.endorsement), options.rule)
  portfolio = read_claims(claims, loss => ledger.add(loss))
  if options.json { return json_report.of_ledger(ledger, portfolio) }
  text_report.of_ledger(ledger, portfolio)
}

fn price(claims: cli.FileOrDash, options: CompareOptions) -> Text {
  old_policy = read_policy(options.old_wording, options.old_endorsement)
  new_policy = read_policy(options.new_wording, options.new_endorsement)
  var pricing = Pricing(old_policy, new_policy, options.rule)
  portfolio = read_claims(claims, loss => pricing.add(loss))
  if options.json { return json_report.of_pricing(pricing, portfolio) }
  text_report.of_pricing(pricing, portfolio)
}

fn report_for(command: Command) -> Text {
  match command {
    :policy(options) => show_policy(options)
    :decide(claims, options) => decide(claims, options)
    :compare(claims, options) => compare(claims, options)
    :pay(claims, options) => pay(claims, options)
    :price(claims, options) => price(claims, options)
  }
}

fn report_error(exit_code: u8, message: Str) -> u8 {
  io.report(exit_code, "coverage: {system.unquoted_line(message)}")
}

fn main() -> u8 {
  command = cli.read<Command>("coverage") catch e { return cli.report(e) }

  // Nothing is printed until all the input has been read, so a report is never a partial one.
  report = report_for(command) catch e {
    return match e {
      BadInput(bad) => report_error(1, bad.message)
      io.Error(reason) => report_error(2, "{reason}")
    }
  }

  io.with_stdout(add => add(report)) catch e {
    return report_error(3, "the output is incomplete: {e}")
  }

  0
}
