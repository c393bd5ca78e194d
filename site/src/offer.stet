// Offers the layout with the most certain panels, when that isn't the saved one.
import calls
import ../../share/lengths { with_unit }
import ../../share/roof { Layout }
import ../../share/tallies { Tally }
import ../../src/measuring
import ../../src/surveys { ShownSurvey }
import ./decisions
import ./preview { PreviewButton }

pub view Offer(shown: ShownSurvey, saved: Tally, offer: Tally, edit preview: Layout?) {
  live decision = decisions.deciding_on(offer)

  <div class="alert primary row spread offer screen-only">
    <div role="status">
      <p>
        "Another layout fits more: "
        <strong>
          "{offer.layout.name()} has {offer.certain.with_noun("certain panel", "certain panels")}"
        </strong>
        ", against {saved.certain} now."
      </p>
      <small>
        "Its shifts are {with_unit(offer.layout.along)} along the eaves and {with_unit(offer.layout.up)} up the slope."
        if shown.status is :approved { " Taking it withdraws the approval." }
      </small>
    </div>
    <div class="row">
      <PreviewButton layout={offer.layout} preview={edit @preview}/>
      if shown.allowed.has(:change) {
        <button
          on.click={
            // allow(unchecked-edit): Only a new offer should stop the adviser, and not a review.
            await Server.measuring.take_offer(calls.Seen.of(shown.sheet), @decision.seen())
          }
        >
          "Take the offer"
        </button>
      }
    </div>
  </div>
}
