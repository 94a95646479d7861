// What a programme's select says about a song, and how a save of some is refused.
import calls { CallError, Problem }
import json { Json }

// `named` has a printing's id.
pub type Selection = follow_main | named(Text) | not_sung

pub Selection is Json

// Why a programme wasn't saved. `newer` has the colleagues' choices that `reasons` tell of, by
// song.
pub data Refusal { song_ids: List<Text>, reasons: List<Text>, newer: Map<Text, Selection> }

// Each of `problems` has a song's id as its field.
//
// The page has to know just which choices she was told of, and it can't ask again, since a
// colleague may have chosen once more by then. A refused save fails, so that none of it is kept,
// and then only a CallError reaches the page. Its messages are words for her to read, and the
// values that `with_value` puts in them don't arrive. That leaves `code`, so the choices go there
// as JSON.
pub fn refusal_as_error(problems: [CallError], newer: Map<Text, Selection>) -> CallError {
  calls.invalid_fields(problems).with_code(json.encode(newer))
}

// It's none if the error isn't about particular songs. One about a printing that lacks its song
// names no choice, and so has no code.
pub fn refusal_in(error: CallError) -> Refusal? {
  if error.field is none { return none }
  var problems: List<Problem> = [Problem { field: error.field, message: error.message }]
  if error.others is some(others) { problems.extend(others) }
  Refusal {
    song_ids: problems.filter_map(problem => copy problem.field),
    reasons: problems.map(problem => copy problem.message),
    newer: json.decode<Map<Text, Selection>>(error.code else `{}`),
  }
}
