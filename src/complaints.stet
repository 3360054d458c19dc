// What the command tells the teacher when it can't do as she asked, and how it then exits.
import io
import system
import ./equations { Limits, Ugliness }
import ./lessons { Impossible, Lessons }
import ./options { Options }
import ./reading { Unreadable }
import ./search { Shortfall }

table Trouble  | exit_code: u8 {
  out_of_reach | 1  // The request makes sense, but it couldn't be met.
  bad_request  | 2  // cli.report gives a wrong command line this code too.
  lost_output  | 3
}

pub type Complaint { trouble: Trouble, lines: List<Text> }

fn Complaint.new(trouble: Trouble, take line: Text) -> Complaint {
  Complaint { trouble, lines: [line] }
}

// Writes the complaint to standard error, and returns the code to exit with.
pub fn Complaint.report(self) -> u8 {
  for line in @lines { Log.line("worksheets: {system.unquoted_line(line)}") }
  @trouble.exit_code
}

pub fn impossible(wanted: Lessons, reason: Impossible) -> Complaint {
  why = match reason {
    :second_fraction => "a problem can have only one fraction"
    :contradiction_with_answer =>
      "a contradiction ends the working, so only swaps and scalings can go with it"
    :needs_size(least) => "this needs a --size of at least {least}"
  }

  Complaint(:bad_request, "{wanted}: {why}")
}

pub fn unfilled(shortfall: Shortfall, options: Options) -> Complaint {
  match shortfall {
    :no_room_for_fraction => Complaint(
      :bad_request,
      "a fraction needs a --max-number and a --max-denominator of at least 2",
    )
    :too_large_to_try => Complaint(
      :out_of_reach,
      "a system this large is beyond the search; {way_to_simplify(options)}",
    )
    :gave_up(exercise, full_sheets) => {
      var advice = if full_sheets > 0 { "ask for fewer sheets" } else { way_to_simplify(options) }
      if options.max_number < Int.max_value() { advice = "raise --max-number or {advice}" }
      progress = "filled only {full_sheets} of {options.sheets} sheets"
      cause = "found no new {exercise.lessons} problem within the limits"
      Complaint(:out_of_reach, "{progress}, and then {cause}; {advice}")
    }
  }
}

// One size serves the whole sheet, so it can be lowered only if every problem has room to spare.
fn way_to_simplify(options: Options) -> Text {
  has_room = options.problems.all(lessons => lessons.least_size() < options.size)
  if has_room { "lower --size" } else { "choose other lessons" }
}

pub fn unreadable(reason: Unreadable) -> Complaint {
  match reason {
    :too_few_equations => Complaint(:bad_request, "a problem needs at least 2 equations")
    :mistakes(mistakes) => Complaint {
      trouble: :bad_request,
      lines: mistakes.map(mistake => mistake.text()),
    }
    :number_too_long => Complaint(:out_of_reach, "the working {beyond_every_limit}")
  }
}

// The part of a key that turned out ugly. A complaint calls it by its name here.
pub type Stage = working | check

const beyond_every_limit = "has a number beyond the largest --max-number"

pub fn ugly(stage: Stage, ugliness: Ugliness, limits: Limits) -> Complaint {
  obstacle = match ugliness {
    :stray_fraction => "needs a fraction that isn't the constant left by a division"
    :large_denominator => "has a denominator over {limits.max_denominator}; raise --max-denominator"
    :over_limit if limits.max_number == Int.max_value() => beyond_every_limit
    :over_limit => "has a number beyond {limits.max_number}; raise --max-number"
  }

  Complaint(:out_of_reach, "the {stage.name} {obstacle}")
}

pub fn lost_input(error: io.Error) -> Complaint {
  Complaint(:bad_request, "couldn't read the problem: {error}")
}

pub fn lost_output(error: io.Error) -> Complaint {
  Complaint(:lost_output, "the output is incomplete: {error}")
}
