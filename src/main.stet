// The command that drives the library. It's the only module that touches files.
import cli
import io
import system
import ./guarantees { is_up_to_date, keeps_promises, only_these_declined }
import ./input { WorkshopFile, follows_file }
import ./mistakes { Mistake }
import ./obstacles { BrokenPromises }
import ./plan { Plan }
import ./plan_file { is_file_of }
import ./report
import ./support
import ./workshop { Applicant, Count }

// Shares a workshop's travel money and guesthouse beds among its applicants.
type Command =
  | allocate(workshop: cli.File, applicants: cli.File, Allocate)  // make the first offers
  | decline(plan: cli.File, names: Names, Decline)  // reallocate what these people held
  | update(plan: cli.File, workshop: cli.File, applicants: cli.File, Update)  // take in new figures
  | show(plan: cli.File)  // print a saved plan

data Allocate {
  save: cli.File?,                       // keep the plan in this new file
  steps: Count = support.default_steps,  // search for at most N steps
}

data Decline {
  steps: Count = support.default_steps,  // search for at most N steps
}

data Update {
  preview: Bool,                         // print the report, but save nothing
  steps: Count = support.default_steps,  // search for at most N steps
}

type Names = List<Text> where it.size > 0

Command is cli.Cli
Allocate is cli.Cli { save as "--save PLAN" }
Decline is cli.Cli
Update is cli.Cli

// Why a file's contents can't be used.
data Refused { reason: Text }

// Only these three commands write anything.
claim never uses files except [files.read, allocate, decline, update]

fn allocate(workshop_path: Path, applicants_path: Path, options: Allocate) -> Text {
  claim never uses files except [files.read, io.save_new]
  claim before io.save_new(_, saved, _) {
    last support.allocate returned outcome and is_file_of(saved, outcome.plan)
  }

  (workshop_file, applicants) = read_inputs(workshop_path, applicants_path)
  outcome = support.allocate(workshop_file.for_new_plan(), applicants, options.steps)

  // A plan that's already there may hold offers that have been sent, so it's never replaced.
  if options.save is some(file) { io.save_new(file.path(), plan_file.encode(outcome.plan)) }
  report.describe(outcome.plan) + report.describe_effort(outcome.effort)
}

fn decline(plan_path: Path, names: Names, options: Decline) -> Text {
  claim never uses files except [io.update]
  claim io.update.calls.size <= 1

  var output = ""
  io.update(plan_path, contents => {
    // What's saved differs from what was read only as a decline by these people allows.
    claim if succeeds {
      contents is some(saved) and plan_file.decode(saved) returns was and any now: Plan {
        is_file_of(result, now) and only_these_declined(now, was, names)
      }
    }

    earlier = read_plan(contents else fail io.error(plan_path, :missing))
    outcome = support.decline(earlier, names, options.steps) catch e {
      fail Refused { reason: "{e}" }
    }

    output = report.describe_reallocation(earlier, outcome)
    plan_file.encode(outcome.plan).into_bytes()
  })

  output
}

fn update(plan_path: Path, workshop_path: Path, applicants_path: Path, options: Update) -> Text {
  claim never uses files except [files.read, io.update]
  claim io.update.calls.size <= 1
  claim if options.preview { io.update never called }

  (workshop_file, applicants) = read_inputs(workshop_path, applicants_path)
  if options.preview {
    return work_out_update(io.read(plan_path), workshop_file, applicants, options.steps).report
  }

  var output = ""
  io.update(plan_path, contents => {
    // What's saved has the new figures, and keeps every promise of the plan that was read. It keeps
    // that plan's hold and unit too, unless the workshop's file gives them.
    claim if succeeds {
      contents is some(saved) and plan_file.decode(saved) returns was and any now: Plan {
        is_file_of(result, now)
          and keeps_promises(now, was)
          and follows_file(now.workshop, was.workshop, workshop_file)
          and is_up_to_date(now, now.workshop, applicants)
      }
    }

    saved_plan = contents else fail io.error(plan_path, :missing)
    updated = work_out_update(saved_plan, workshop_file, applicants, options.steps)
    output = updated.report
    plan_file.encode(updated.plan).into_bytes()
  })

  output
}

data Updated { plan: Plan, report: Text }

// A preview and a save both come through here, so they have the same report.
fn work_out_update(
  saved_plan: [u8],
  workshop_file: WorkshopFile,
  applicants: [Applicant],
  max_steps: Count,
) -> Updated {
  earlier = read_plan(saved_plan)
  outcome =
    support.update(earlier, workshop_file.replacing(earlier.workshop), applicants, max_steps)
  Updated { report: report.describe_reallocation(earlier, outcome), plan: take outcome.plan }
}

fn read_inputs(workshop_path: Path, applicants_path: Path) -> (WorkshopFile, List<Applicant>) {
  workshop_text = io.read_text(workshop_path)
  applicants_text = io.read_text(applicants_path)
  workshop_file = input.read_workshop(workshop_text) catch e {
    fail Refused { reason: "in the workshop: {e}" }
  }

  applicants = input.read_applicants(applicants_text) catch e {
    fail Refused { reason: "in the applicants: {e}" }
  }

  (workshop_file, applicants)
}

fn read_plan(contents: [u8]) -> Plan {
  plan_file.decode(contents) catch e {
    advice = match e {
      Mistake { problem: :blank_name | :repeated_name, .. } => ", so rename that applicant"
      else => ""
    }

    fail Refused { reason: "in the plan: {e}{advice}" }
  }
}

fn run(command: Command) -> Text {
  match command {
    :allocate(workshop, applicants, options) =>
      allocate(workshop.path(), applicants.path(), options)
    :decline(plan, names, options) => decline(plan.path(), names, options)
    :update(plan, workshop, applicants, options) =>
      update(plan.path(), workshop.path(), applicants.path(), options)
    :show(plan) => report.describe(read_plan(io.read(plan.path())))
  }
}

fn complain(exit_code: u8, message: Str) -> u8 {
  io.report(exit_code, "travel-support: {system.unquoted_line(message)}")
}

fn main() -> u8 {
  command = cli.read<Command>("travel-support") catch e { return cli.report(e) }
  output = run(command) catch e {
    return match e {
      Refused(refused) => complain(1, refused.reason)
      Mistake(mistake) => complain(1, "{mistake}")
      BrokenPromises(broken) => {
        // It has a line for each obstacle, and `complain` only prints one.
        io.print_error("travel-support: {broken}")
        1
      }
      io.Error(error) => complain(if error.reason is :not_utf8 { 1 } else { 2 }, "{error}")
    }
  }

  io.write_stdout(output) catch e { return complain(3, "the report was lost: {e}") }
  0
}
