// The findings in words.
import ./mill { Mill }

pub fn summary(records: Mill) -> Text {
  lots = records.lots.size.with_noun("lot", "lots")
  stages = records.stages.size.with_noun("stage", "stages")
  transfers = records.transfer_count().with_noun("transfer", "transfers")
  faulty = records.count_marked(:faulty).with_commas()
  good = records.count_marked(:good).with_commas()
  "{lots} in {stages}, and {transfers}. Marked: {faulty} faulty, {good} good."
}
