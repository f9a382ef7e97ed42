// All that was recorded of a finished run.
import ./diagnosis { Observed }
import ./error_stream { Messages }
import ./tail { Tail }
import ./timeline { Entry }

// `links[n]` is what was passed from stage n to stage n + 1, and `errors[n]` is what stage n wrote
// to its standard error.
pub data Run {
  commands: List<Text>,
  links: List<Tail>,
  errors: List<Messages>,
  entries: List<Entry>,
}

pub fn Run.stages(self) -> List<Observed> {
  claim result.size == @commands.size
  claim every index, stage in result { timeline.observe(@entries, index) == stage }

  List.filled_by(@commands.size, index => {
    timeline.observe(@entries, index) else panic("a run lasts until every stage has ended")
  })
}
