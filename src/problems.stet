// Why records are refused, and the message for each reason.
import csv

pub type File = lots | transfers

pub type Problem =
  | not_csv(csv.ErrorKind)
  | swallowed_row
  | missing_column(Text)
  | blank(Text)
  | unprintable(Text)
  | repeated_lot(Text)
  | look_alike_lot(Text)
  | taken_tag(label: Text, owner: Text)
  | tag_is_name(Text)
  | unknown_result(Text)
  | unknown_stage(Text)
  | unknown_lot(Text)
  | not_faulty(Text)
  | no_lots

pub data BadRecord { file: File, line: Int, problem: Problem }

// The records are sound, but no lot has the complaint that was chosen.
pub data UnknownComplaint { name: Text }

pub fn Problem.message(self) -> Text {
  match self {
    :not_csv(kind) => "{kind.message()}"
    :swallowed_row =>
      "a quote here would swallow a row, so spell out a ditto mark, or put a note on one line"
    :missing_column(column) => "there's no column called \"{column}\""
    :blank(column) => "\"{column}\" is blank"
    :unprintable(column) => "\"{column}\" has a line break or another control character in it"
    :repeated_lot(name) => "the lot \"{name}\" is listed twice"
    :look_alike_lot(name) => "the lot \"{name}\" is listed twice, under names that only look alike"
    :taken_tag(label, owner) => "\"{label}\" is, or looks like, the tag of the lot \"{owner}\""
    :tag_is_name(tag) => "the tag \"{tag}\" is, or looks like, another lot's name"
    :unknown_result(word) => "a result is good, faulty or blank, and not \"{word}\""
    :unknown_stage(name) => "\"{name}\" isn't one of the stages that were given"
    :unknown_lot(name) => "\"{name}\" isn't in the list of lots"
    :not_faulty(complaint) => "this lot has the complaint \"{complaint}\", but isn't marked faulty"
    :no_lots => "there are no lots below the header"
  }
}
