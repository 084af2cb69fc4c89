// The ways that asking a question can end with no answer.
pub table OutcomeKind | label: Str {
  could_not_answer    | "Couldn't answer"
  rather_not_say      | "Would rather not say"
}
