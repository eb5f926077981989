// The scale of a chart of shares.
import ../tally { Score, Share }

// Returns the percentage at the top of the chart, which is the next multiple of ten.
pub fn top_for(scores: [Score]) -> Int {
  var highest = 1.0
  for score in scores {
    highest = max(highest, max(score.tally.affected.percent(), score.tally.unaffected.percent()))
  }

  (highest / 10.0).ceil().to_int_clamped(1, 10) * 10
}

// Returns how far along such a chart a share goes, in percent of the chart's size.
pub fn extent(share: Share, top: Int) -> F64 { (100.0 * share.percent() / F64(top)).round_to(1) }
