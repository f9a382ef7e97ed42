// The exit codes that `--ok` allows for a stage.
import ./status { AllowedCode, Status }

// One use of the option. `stage` is an index, though the user counts from 1.
pub data Allowance { stage: Size, codes: List<AllowedCode> } where codes.size > 0

pub Allowance is Shown {
  fn text(self) -> Text { "{@stage + 1}={@codes.map(code => "{code}").join(",")}" }
}

pub Allowance is FromText {
  misfit = "must be a stage's number and codes from 1 to 125, as in 2=1 or 3=1,24"

  fn read(text: Str) -> Allowance? {
    (number, some(listed)) = text.cut('=') else return none
    stage = try Size.of((try number.parse_digits(10)) - 1)
    var codes = List<AllowedCode>()
    for digits in listed.split(',') { codes.push(try AllowedCode.of(try digits.parse_digits(10))) }
    Allowance { stage, codes }
  }
}

pub spec fn was_given(allowances: [Allowance], stage: Int, code: Int) -> Bool {
  any given in allowances {
    given.stage == stage and any listed in given.codes { listed == code }
  }
}

// Returns the status of a stage that exited with `code`.
pub fn exit_status(allowances: [Allowance], stage: Int, code: u8) -> Status {
  // The real code is kept, and it's allowed just if it was given for this stage.
  claim match result {
    :allowed(kept) => kept == code and was_given(allowances, stage, code)
    :exited(kept) => kept == code and not was_given(allowances, stage, code)
    :killed(_) => false
  }

  allowable = AllowedCode.of(code) else return :exited(code)
  is_allowed = allowances.any(given => given.stage == stage and given.codes.has(allowable))
  if is_allowed { :allowed(allowable) } else { :exited(code) }
}
